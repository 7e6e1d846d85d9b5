// Shows how far a product's supply reaches, over the same weeks as the calendar strip.
import ../rules/lines { Line }
import ../state

pub view SupplyBar(line: Line) {
  home_ends = line.runs_out(0) else return
  bought_ends = line.runs_out(line.packs() - line.early) else return
  all_ends = line.runs_out(line.packs()) else return

  <div class="bar" aria-hidden="true">
    <Stretch class="at-home" from={state.today} to={home_ends}/>
    <Stretch class="bought" from={home_ends} to={bought_ends}/>
    <Stretch class="forward" from={bought_ends} to={all_ends}/>
    for monday in line.period.calendar.away_mondays if monday >= state.strip.first() {
      <Stretch class="away" from={monday} to={monday + 7}/>
    }
    <i class="delivery" style.left="{state.strip.percent_at(state.until).round_to(1)}%"></i>
  </div>
}

view Stretch(from: Int, to: Int, ...i) {
  (left, right) = (state.strip.percent_at(from), state.strip.percent_at(to))
  <i style.left="{left.round_to(1)}%" style.width="{(right - left).round_to(1)}%" ...></i>
}

pub view Legend() {
  <div class="legend" aria-hidden="true">
    <span><i class="at-home"></i>"At home"</span>
    <span><i class="bought"></i>"This basket"</span>
    <span><i class="forward"></i>"Brought forward"</span>
    <span><i class="delivery"></i>"Next delivery"</span>
  </div>
}
