// The margin that she wants beyond the next delivery.
import ../rules/lines { SpareDays }
import ../state

fn read_days(typed: Str) -> SpareDays? { SpareDays.of(try typed.trim().to_int()) }

// The entry is read here, since a field that's tied to a number would drop a blank in silence. It's
// read once she has finished, or the 1 of "15" would be saved on the way.
pub view SpareDaysField() {
  var is_refused = false

  fn enter(typed: Str) {
    days = read_days(typed)
    @is_refused = days is none
    if days is some(whole) { state.set_spare_days(whole) }
  }

  task clear_the_message {
    restart on state.spare_days

    @is_refused = false
  }

  <div class="spare-days" on.input={@is_refused = false}>
    <label>
      "Spare days"
      <input
        inputmode="numeric"
        aria-describedby="spare-hint"
        value="{state.spare_days}"
        on.change={enter(value)}
      />
    </label>
    <div id="spare-hint">
      if @is_refused {
        <p class="danger" role="alert">
          "Enter a whole number from 0 to 14. It's still {state.spare_days}."
        </p>
      } else {
        <p class="muted">"Extra days at home after that, for what's known to keep."</p>
      }
    </div>
  </div>
}
