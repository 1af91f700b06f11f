import icons { Icon }
import widgets/menus
import ../item_draft { Sort }

pub view AddMenu(on.add: Sort) {
  <menus.Menu>
    view label() { <Icon name={icons.plus}/>"Add equipment" }
    for sort in Sort.all {
      <menus.MenuItem on.click={on.add(sort)}>{sort.label}</menus.MenuItem>
    }
  </menus.Menu>
}
