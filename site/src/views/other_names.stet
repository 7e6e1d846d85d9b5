// A field for the other names under which a product was bought, as when a shop renames it.
import text_search
import widgets/combobox { Option }
import ../rules/products
import ../state

pub fn names_counted_as(product: Str) -> List<Option> {
  products.names(state.purchases)
    .map((value, label) => Option { value, label })
    .filter(option => state.corrected.same_as.get(option.value) == product)
}

pub view OtherNames(product: Str, edit chosen: List<Option>) {
  var typed = ""

  live candidates = state.order.lines.map(line => Option { value: line.key(), label: line.name() })
    + names_counted_as(product)
  live options =
    @candidates.filter(it => it.value != product and text_search.contains(it.label, @typed))

  <div class="stack" style.gap="0.375rem">
    <label for="other-names">"Also bought as"</label>
    <combobox.MultiSelect
      id="other-names"
      chosen={@chosen}
      options={@options}
      on.search={@typed = value}
      on.change={@chosen = value}
    />
    <small class="muted">
      "If the same thing has another name in your orders, pick it to count both as one supply."
    </small>
  </div>
}
