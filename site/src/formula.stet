// Shows where a machine's ratio comes from.
import ./amounts
import ./fraction { Fraction }

pub view Formula(ratio: Fraction, children: view()) {
  <p class="formula">
    <span>"Ratio ="</span>
    children()
    <span>"="</span>
    <strong><Reduced value={ratio}/></strong>
    if ratio.top % ratio.bottom != 0 {
      <small>"or {amounts.to_nearest(ratio, 100, :times).text()}"</small>
    }
  </p>
}

pub view Reduced(value: Fraction) {
  live reduced = value.in_lowest_terms()

  if @reduced.bottom == 1 {
    <span>"{@reduced.top}"</span>
  } else {
    <Stacked top="{@reduced.top}" bottom="{@reduced.bottom}"/>
  }
}

pub view Stacked(top: Str, bottom: Str) {
  <span class="stacked">
    <span>{top}</span><span class="sr-only">"/"</span><span>{bottom}</span>
  </span>
}
