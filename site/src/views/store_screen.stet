// One store: its verdict, and what a power cut would do to it.
import icons { Icon }
import widgets/tabs
import ../app { Frame }
import ../rules/forecast { forecast, verdict }
import ../rules/outlook { checkout_outlook }
import ../rules/register { StoreId }
import ../rules/store { Store }
import ../saved
import ../story
import ../words
import ../item_draft { Editing, ItemDraft, Sort }
import ../rules/equipment { Id }
import ./add_menu { AddMenu }
import ./badges { SampleMark, VerdictBadge }
import ./equipment_table { EquipmentTable }
import ./item_form { ItemForm }
import ./power_cut { PowerCut }
import ./services { Services }
import ./store_forms { StoreMenu }

table Section | label: Str {
  power_cut   | "Power cut"
  equipment   | "Equipment"
  services    | "Services"
}

view StoreScreen(id: StoreId, edit section: Section = :power_cut) at "/stores/{id}" in Frame {
  if saved.register.stores.get(id) is some(store) {
    <OpenStore id={id} store={store} section={edit @section}/>
  } else {
    <title>"No such store"</title>
    <div class="empty">
      <h1>"This store isn't in the register"</h1><a href="/">"See all stores"</a>
    </div>
  }
}

view OpenStore(id: StoreId, store: Store, edit section: Section) {
  var editing: Editing? = none

  fn start_adding(sort: Sort) { @editing = Editing { item: none, start: ItemDraft { sort } } }

  fn start_editing(item: Id) {
    @editing = Editing { item, start: ItemDraft.of(store, item) }
  }

  task close_form_of_removed_item {
    run while @editing?.item is some(item) and not store.wiring.items.has(item)

    @editing = none
  }

  <title>{words.marked(store.name, store.is_sample)}</title>
  <header class="heading">
    <nav class="row" aria-label="Breadcrumb">
      <a href="/">"All stores"</a>
      <Icon name={icons.chevron_right}/>
      <h1>{store.name}</h1>
      if store.is_sample { <SampleMark/> }
      <StoreMenu id={id} name={store.name}/>
    </nav>
    <Finding store={store}/>
    <div class="toolbar">
      <tabs.Tabs
        id="sections"
        aria-label="Sections"
        items={Section.all}
        selected={@section}
        on.select={@section = value}
      >
        view label(choice) { {choice.label} }
      </tabs.Tabs>
      <AddMenu on.add={start_adding(value)}/>
    </div>
  </header>
  <tabs.Panel id="sections" class="section">
    match @section {
      :power_cut if store.wiring.items.is_empty() => <NothingYet on.start={start_adding(:wall)}/>
      :power_cut => <PowerCut id={id} store={store} on.edit={start_editing(value)}/>
      :services => <Services id={id} store={store}/>
      :equipment => <EquipmentTable id={id} store={store} on.edit={start_editing(value)}/>
    }
  </tabs.Panel>
  if @editing is some(editing) {
    <ItemForm id={id} store={store} editing={editing} on.close={@editing = none}/>
  }
}

view Finding(store: Store) {
  live outage = forecast(store.wiring)
  live outlook = checkout_outlook(store, @outage)

  <div class="finding" aria-live="polite">
    <div class="row">
      <h2>{story.headline(@outlook.stop())}</h2>
      <VerdictBadge verdict={verdict(@outlook.stop(), saved.target)}/>
    </div>
    <p class="muted">
      match @outlook {
        :stops(
          _
        ) => "{story.why_checkout_stops(store, @outage)} The target is {words.duration(saved.target)}."
        :no_devices => "Record the equipment, and then say under Services which devices checkout needs."
        :too_few_lanes(
          needed, counted,
        ) => "{words.too_few_lanes(needed, counted)}. Both are set under Services."
      }
    </p>
  </div>
}

view NothingYet(on.start) {
  <section class="panel empty">
    <Icon name={icons.plug_zap}/>
    <h2>"Nothing has been recorded here yet"</h2>
    <p>"Work outward from the wall: sockets, then batteries and strips, and then devices."</p>
    <button class="primary" on.click={on.start()}>"Add a wall socket"</button>
  </section>
}
