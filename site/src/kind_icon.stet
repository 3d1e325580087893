// A drawing of each kind of equipment, in the style of the other icons, which have no walkers.
import icons { Icon }
import ../../share/kinds { Kind }

pub view KindIcon(kind: Kind) {
  <span class="kind-icon">
    match kind {
      :manual_wheelchair => <Drawing>
        <circle cx="9" cy="16" r="5.5"/>
        <path d="M3 3h3.5l1 10H17l2 6h3M7 8h8"/>
      </Drawing>
      :powered_wheelchair => <Drawing>
        <circle cx="7.5" cy="18" r="3.5"/>
        <circle cx="16" cy="20" r="1.5"/>
        <path d="M5 2.5 6 12h11l2 5h3M11 16h5v2.5M5.5 8H15V5"/>
      </Drawing>
      :wheeled_walker => <Drawing>
        <circle cx="5.5" cy="19" r="2.5"/>
        <circle cx="18.5" cy="19" r="2.5"/>
        <path d="M5 3h5l7.5 13.5M13 8.5l-6.5 8M9 13h6.5"/>
      </Drawing>
      :walking_frame => <Drawing>
        <path d="M5 21 7.5 5.5A3 3 0 0 1 10.5 3h3a3 3 0 0 1 3 2.5L19 21M6.5 12h11M3.5 21h3M17.5 21h3"/>
      </Drawing>
      :other => <Icon name={icons.package}/>
    }
  </span>
}

view Drawing(children: view()) {
  <svg class="drawing" viewBox="0 0 24 24" aria-hidden="true">children()</svg>
}
