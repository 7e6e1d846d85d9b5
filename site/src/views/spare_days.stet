// The margin that she wants beyond the next delivery.
import ../rules/lines { SpareDays }
import ../state

// The entry is read here, since a field that's tied to a number would drop a blank in silence.
fn read_days(typed: Str) -> SpareDays? { SpareDays.of(try typed.trim().to_int()) }

pub view SpareDaysField() {
  var typed: Text? = none
  var is_refused = false

  // The page changes as she types. If it waited until she left, it would move under her next click.
  fn follow(entry: Str) {
    days = read_days(entry)
    @typed = entry
    @is_refused = days is none
    state.try_spare_days(days)
  }

  // Nothing is saved before this, or the 1 of "15" would be.
  fn finish() {
    @typed = none
    state.save_spare_days()
  }

  task clear_the_message {
    restart on state.saved_spare_days

    @is_refused = false
  }

  <div class="spare-days">
    <label>
      "Spare days"
      <input
        inputmode="numeric"
        aria-describedby="spare-hint"
        value={@typed else "{state.saved_spare_days}"}
        on.input={follow(value)}
        on.change={finish()}
        on.blur={finish()}
      />
    </label>
    <div id="spare-hint">
      if @is_refused {
        <p class="danger" role="alert">
          "Enter a whole number from 0 to 14. It's still {state.saved_spare_days}."
        </p>
      } else {
        <p class="muted">"Extra days at home after that, for what's known to keep."</p>
      }
    </div>
  </div>
}
