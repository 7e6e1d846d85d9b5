// One product: its quantity, its price and the reason for them.
import icons { Icon }
import ../reading/kinds
import ../rules/lines { Choice, Item, Line }
import ../state
import ./supply_bar { SupplyBar }
import ./wording

pub view LineRow(line: Line, on.open) {
  live name = Text(line.name())
  live emoji = kinds.guess(@name).emoji

  <li class="line" class.idle={line.packs() == 0}>
    <span class="picture" aria-hidden="true">{@emoji}</span>
    <div class="title">
      <h3>{@name}</h3>
      <SizePicker line={line}/>
      if line.spare > 0 { <span class="badge success">"{line.spare} spare"</span> }
      if line.early > 0 {
        <span class="badge warning">"{line.early} brought forward"</span>
      }
    </div>
    <Stepper line={line}/>
    <strong class="cost">
      if line.packs() > 0 { {state.money(line.cost())} }
    </strong>
    <div class="details">
      <p class="reason">{wording.reason(line)}</p>
      <Caution line={line}/>
      <SpareShortfall line={line} on.open={on.open()}/>
      <AssumedSizes item={line.item}/>
      if state.choices.has(line.key()) and line.item.outlook is :known(_) {
        <button
          class="link"
          aria-label="Use the suggestion for {@name}"
          on.click={state.use_suggestion(line.key())}
        >
          "Use the suggestion"
        </button>
      }
      <div class="supply">
        <button
          class="link stock"
          id="correct-{line.key()}"
          aria-label="Correct {@name}"
          aria-description={wording.at_home(line)}
          on.click={on.open()}
        >
          <Icon name={icons.pencil}/>{wording.at_home(line) else "Details"}
        </button>
        <SupplyBar line={line}/>
      </div>
    </div>
  </li>
}

view SizePicker(line: Line) {
  if line.item.packs.size == 1 {
    <span class="pack">{state.pack_text(line.pack)}</span>
  } else {
    <select
      class="pack"
      aria-label="Size of {line.name()}"
      value={line.pack.size.label}
      on.change={state.choose(line.key(), Choice { size: value })}
    >
      for pack in line.item.packs key pack.size.label {
        <option value={pack.size.label}>{state.pack_text(pack)}</option>
      }
    </select>
  }
}

// The size is fixed along with the quantity, or moving the date could change what she had counted.
fn set_packs(line: Line, packs: Size) {
  state.choose(line.key(), Choice { size: line.pack.size.label, packs })
}

view Stepper(line: Line) {
  <div class="stepper">
    <button
      class="icon ghost"
      aria-label="Less {line.name()}"
      disabled={line.packs() == 0}
      on.click={set_packs(line, line.packs() - 1)}
    >
      <Icon name={icons.minus}/>
    </button>
    <span class="packs">"{line.packs()}"</span>
    <button
      class="icon ghost"
      aria-label="More {line.name()}"
      on.click={set_packs(line, line.packs() + 1)}
    >
      <Icon name={icons.plus}/>
    </button>
  </div>
}

// A shelf life may be a guess, so it warns about packs that are needed, and doesn't remove them.
view Caution(line: Line) {
  if line.item.shelf_life is some(days)
      and line.packs_that_keep() is some(keep)
      and line.packs() > keep {
    <p class="caution">
      "It keeps for about {days.with_noun("day", "days")}, so some may expire before you use it. "
      if keep > 0 {
        <button
          class="link"
          aria-label="Buy just {keep} of {line.name()}"
          on.click={set_packs(line, keep)}
        >
          "Buy just {keep}"
        </button>
      }
    </p>
  }
  if line.home_expiry() is some(day) {
    <p class="caution">
      "What's at home may be good only until {wording.date(day, state.today)}. Check it, and correct what's left."
    </p>
  }
  if state.corrected.counts.get(line.key()) is some(count)
      and count.is_in_other_units(line.item.product) {
    <p class="caution">
      "Your count of {wording.date(count.day, state.today)} was in other units, so it isn't used. Say what's left again."
    </p>
  }
  if line.packs() < line.needed {
    <p class="caution">"This will run out before the next delivery."</p>
  }
}

// She asked for a margin, so she's told where she hasn't got one.
view SpareShortfall(line: Line, on.open) {
  if line.chosen is not none or line.packs() >= line.needed + line.spare_wanted() { return }

  <p class="caution">
    "This won't last all your spare days. "
    if line.packs_that_keep() is some(keep) and keep <= line.packs() {
      "Another pack might expire before you use it."
    } else if line.item.shelf_life is none or line.item.is_unconfirmed_food {
      "It gets no spare packs on a guess. "
      <button class="link" aria-label="Say how long {line.name()} keeps" on.click={on.open()}>
        "Say how long it keeps"
      </button>
    } else {
      "You ordered it today, and another pack of that size might expire before you use it."
    }
  </p>
}

view AssumedSizes(item: Item) {
  live labels = item.assumed_sizes()

  for label in @labels {
    <p class="assumed">
      "The pack {if label.is_empty() { "with no size" } else { "of {label}" }} "
      "was counted as {item.product.reference.label}. If that's wrong, correct it in your orders."
    </p>
  }
}
