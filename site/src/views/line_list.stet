// The basket's lines, and below them the products that were left out.
import ../rules/lines { Line }
import ../reading/kinds
import ../state
import ./wording

fn is_in_basket(line: Line) -> Bool { line.packs() > 0 or line.needed > 0 }

pub view LineList() {
  live included = state.order.lines.filter(is_in_basket)
  live others = state.order.lines.filter(line => not is_in_basket(line))

  <div class="groups">
    <Group id="basket" title="In your basket" lines={@included}/>
    if @included.is_empty() {
      <p class="empty">"Nothing is expected to run out by then. Try a later date."</p>
    }
    <Group
      id="stocked"
      title="Enough at home"
      lines={@others.filter(line => line.item.outlook is :known(_))}
    />
    <Group
      id="unknown"
      title="Not added on a guess"
      lines={@others.filter(line => line.item.outlook is :unknown(_))}
    />
  </div>
}

view Group(id: HtmlName, title: Str, lines: [Line]) {
  if lines.is_empty() { return }

  <section id={id} aria-label={title}>
    <h2>{title}</h2>
    <ul class="panel">
      for line in lines key line.key() { <Row line={line}/> }
    </ul>
  </section>
}

view Row(line: Line) {
  live name = Text(line.name())
  live emoji = kinds.guess(@name).emoji

  <li class="line" class.idle={line.packs() == 0}>
    <span class="picture" aria-hidden="true">{@emoji}</span>
    <div class="title">
      <h3>{@name}</h3>
      <span class="pack">{state.pack_text(line.pack)}</span>
    </div>
    if line.packs() > 0 { <strong class="cost">{state.money(line.cost())}</strong> }
    <div class="details">
      <p class="reason">{wording.reason(line)}</p>
    </div>
  </li>
}
