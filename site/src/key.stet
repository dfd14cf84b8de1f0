// What the chart's letters, patterns and colors mean.
import ./plan { Setting }

pub view Key() {
  <ul class="key" aria-label="Key">
    <li><span class="sample work">"W"</span>"Work"</li>
    <li><span class="sample hold">"H"</span>"Hold, paid"</li>
    <li><span class="sample released">"R"</span>"Released, unpaid"</li>
    <li><span class="sample unavailable"></span>"Unavailable"</li>
    <li class="letters">
      <b>"S"</b>"tart, " <b>"F"</b>"inish, " <b>"D"</b>"rop, " <b>"P"</b>"ickup"
    </li>
    <li class="settings">
      for setting in Setting.all {
        <span class="setting">
          <span class="color" data-setting={setting}></span>{setting.label}
        </span>
      }
    </li>
  </ul>
}
