// What the chart's letters and patterns mean.
pub view Key() {
  <ul class="key" aria-label="Key">
    <li><span class="sample work">"W"</span>"Work"</li>
    <li><span class="sample hold">"H"</span>"Hold, paid"</li>
    <li><span class="sample released">"R"</span>"Released, unpaid"</li>
    <li><span class="sample unavailable"></span>"Unavailable"</li>
    <li class="letters">
      <b>"S"</b>"tart, " <b>"F"</b>"inish, " <b>"D"</b>"rop, " <b>"P"</b>"ickup"
    </li>
  </ul>
}
