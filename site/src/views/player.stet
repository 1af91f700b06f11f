// The controls that run a power cut, and move through it.
import icons { Icon }
import ../axis { Axis }
import ../rules/outage { Seconds }
import ../words

// However long the cut is, it plays in this many milliseconds.
const playing_time = 14_000.0

// `time` is none while the mains are on.
pub view Player(axis: Axis, edit time: Seconds?, edit is_playing: Bool) {
  live position = @time else 0

  task play {
    run while @is_playing

    var last_frame = await Window.next_frame(), part_second = 0.0
    while @time is some(now) and now < axis.span {
      frame = await Window.next_frame()

      // A hidden tab gets no frames, so a long gap counts as a short one.
      passed = part_second + min(frame - last_frame, 100.0) * F64(axis.span) / playing_time
      (last_frame, part_second) = (frame, passed - passed.floor())
      @time =
        @time.map(seconds => min(seconds + passed.floor().to_int_clamped(0, axis.span), axis.span))
    }

    @is_playing = false
  }

  fn toggle() {
    if not @is_playing and (@time is none or @position >= axis.span) { @time = 0 }
    @is_playing = not @is_playing
  }

  <div id="player" class="player">
    <button class="primary" on.click={toggle()}>
      if @is_playing {
        <Icon name={icons.pause}/>"Pause"
      } else if @time is none {
        <Icon name={icons.zap_off}/>"Cut the power"
      } else {
        <Icon name={icons.play}/>if @position >= axis.span { "Play again" } else { "Play" }
      }
    </button>
    <input
      type="range"
      aria-label="Time since the power failed"
      aria-valuetext={words.duration(@position)}
      min="0"
      max={axis.span}
      step={axis.step / 60}
      value={@position}
      on.input={(@time, @is_playing) = (value, false)}
    />
    <div class="clock">
      if @time is some(seconds) {
        <b role="timer">{words.clock(seconds)}</b>
        <button
          class="ghost icon small"
          aria-label="Restore power"
          data-tip="Restore power"
          on.click={(@time, @is_playing) = (none, false)}
        >
          <Icon name={icons.rotate_ccw}/>
        </button>
      } else {
        <span class="status success">"Mains on"</span>
      }
    </div>
  </div>
}
