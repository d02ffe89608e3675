// The guests, drawn in SVG. A figure stands on (0, 0), and is about 100 units tall.
import ./looks { Hairdo, Look }

// A guest on a chair, or just the chair while they're away dancing.
pub view Sitter(look: Look, is_away: Bool) {
  <svg class="sitter" viewBox="-36 -104 72 108" aria-hidden="true">
    <ellipse class="shadow" rx="31" ry="4"/>
    <path class="chair-frame" d="M-22 -26 -25 0M22 -26 25 0M-17 -28V-44M17 -28V-44"/>
    <rect class="chair-back" x="-24" y="-78" width="48" height="40" rx="18"/>
    <rect class="chair-back" x="-26" y="-32" width="52" height="9" rx="4.5"/>
    <g class="occupant" class.away={is_away} style.color={look.cloth}>
      <SeatedBody look={look}/>
      <g transform="translate(0 -73)"><g class="nodding"><Head look={look}/></g></g>
    </g>
  </svg>
}

view SeatedBody(look: Look) {
  <path class="trousers" d="M-8 -26V-4M8 -26V-4"/>
  <path class="shoes" d="M-13 -2H-7M7 -2H13"/>
  <Torso look={look}/>
  if look.hairdo.wears_gown {
    <path class="cloth" d="M-15 -35H15Q23 -26 20 -9Q0 -4 -20 -9Q-23 -26 -15 -35Z"/>
    <path class="hem" d="M-19 -12Q0 -7 19 -12"/>
  } else {
    <path class="trousers" d="M-9 -29H9"/>
    <path class="cane" d="M29 0 25 -40Q24 -46 19 -44"/>
  }
  <path class="sleeve" d="M-13 -54Q-23 -40 -7 -33M13 -54Q23 -40 7 -33"/>
  <circle cx="-3.5" cy="-32" r="3.8" fill={look.skin}/>
  <circle cx="3.5" cy="-32" r="3.8" fill={look.skin}/>
}

// A guest on their feet, who turns back into a child on appearing. Their partner is to the right.
pub view Dancer(look: Look) {
  <g class="dancer" style.color={look.cloth}>
    <g class="shrinking">
      <StandingBody look={look}/>
    </g>
    <g class="sinking"><g transform="translate(0 -77) rotate(-3)"><Head look={look}/></g></g>
  </g>
}

view StandingBody(look: Look) {
  <g class="kicking"><path class="trousers" d="M-7 -34V-5"/><path class="shoes" d="M-10 -2H-4"/></g>
  <path class="trousers" d="M7 -34V-5"/>
  <path class="shoes" d="M6 -2H13"/>
  <path class="sleeve" d="M-12 -59Q-26 -60 -31 -76M12 -59Q18 -48 25 -52"/>
  <circle cx="-32" cy="-79" r="4.4" fill={look.skin}/>
  <circle cx="27" cy="-53" r="4.4" fill={look.skin}/>
  <g transform="translate(0 -4)"><Torso look={look}/></g>
  if look.hairdo.wears_gown {
    <g class="swishing">
      <path class="cloth" d="M-14 -42H14Q20 -30 28 -17Q0 -7 -28 -17Q-20 -30 -14 -42Z"/>
      <path class="hem" d="M-24 -19Q0 -11 24 -19"/>
    </g>
  }
}

view Torso(look: Look) {
  <path class="cloth" d="M-15 -30V-50Q-15 -60 -5 -61H5Q15 -60 15 -50V-30Z"/>
  if look.hairdo.wears_gown {
    <path class="pearls" d="M-8 -58Q0 -43 8 -58"/>
  } else {
    <path class="shirt" d="M-7 -60H7L0 -40Z"/>
    <path class="ink" d="M-6 -57V-51L6 -57V-51Z"/>
  }
}

// The head's center is at (0, 0).
view Head(look: Look) {
  <g style.color={look.childhood_hair}><BackHair hairdo={look.hairdo}/></g>
  <g fill={look.skin}>
    <circle cx="-15" cy="2" r="3.2"/>
    <circle cx="15" cy="2" r="3.2"/>
    <circle r="15"/>
  </g>
  <circle class="cheek" cx="-9" cy="6" r="3.2"/>
  <circle class="cheek" cx="9" cy="6" r="3.2"/>
  <circle class="ink" cx="-5.5" cy="0.5" r="1.5"/>
  <circle class="ink" cx="5.5" cy="0.5" r="1.5"/>
  <path class="line" d="M-3.5 8.5Q0 11.8 3.5 8.5"/>
  <path class="crease" d="M-1.5 4.6Q0 6 1.5 4.6"/>
  <g style.color={look.childhood_hair}><FrontHair hairdo={look.hairdo}/></g>
  <SignsOfAge look={look}/>
}

view BackHair(hairdo: Hairdo) {
  match hairdo {
    :bun => <circle class="hair" cy="-19" r="7.5"/>
    :curls => {
      for (x, y) in [(-15, 1), (-15, -8), (-9, -15), (0, -17), (9, -15), (15, -8), (15, 1)]
          key (x, y) {
        <circle class="hair" cx={x} cy={y} r="6.5"/>
      }
    }
    :cloche => <rect class="hair" x="-19" y="-17" width="38" height="30" rx="13"/>
    :bald | :parted | :bowler => <rect
      class="hair"
      x="-18.5"
      y="-10"
      width="37"
      height="12"
      rx="5"
    />
  }
}

view FrontHair(hairdo: Hairdo) {
  match hairdo {
    :bun | :cloche => <path class="hair" d="M-16 1A16 17 0 1 1 16 1Q12 -7 0 -10Q-12 -7 -16 1Z"/>
    :curls => <path
      class="hair"
      d="M-15 -4Q-16 -18 0 -18Q16 -18 15 -4Q8 -5 6 -9Q0 -6 -5 -9Q-8 -5 -15 -4Z"
    />
    :parted | :bowler => <path
      class="hair"
      d="M-16 -2Q-18 -19 0 -18Q18 -19 16 -2L11 -10Q0 -6 -9 -11Z"
    />
    :bald => <path
      class="hair young"
      d="M-16 -3Q-16 -17 -3 -17L1 -22L3 -17Q16 -16 16 -3Q0 -14 -16 -3Z"
    />
  }
}

view SignsOfAge(look: Look) {
  <g class="aged">
    <path class="crease" d="M-13 0l2 1l-2 1.5M13 0l-2 1l2 1.5"/>
    <path class="brows" d="M-8.5 -5.2l4.5 -0.8M8.5 -5.2l-4.5 -0.8"/>
    if look.has_glasses {
      <circle class="lens" cx="-5.8" cy="0.5" r="4.6"/>
      <circle class="lens" cx="5.8" cy="0.5" r="4.6"/>
    }
    if look.has_mustache {
      <path class="mustache" d="M0 5.5Q5 4 10 9Q4 11 0 7.8Q-4 11 -10 9Q-5 4 0 5.5Z"/>
    }
    match look.hairdo {
      :bowler => {
        <path
          class="hat"
          d="M-13 -11Q-14 -27 0 -27Q14 -27 13 -11H19Q20 -8 16 -8H-16Q-20 -8 -19 -11Z"
        />
        <path class="cloth" d="M-13 -15H13V-11H-13Z"/>
      }
      :cloche => {
        <path
          class="cloth"
          d="M-21 -5Q-17 -9 -16 -13Q-13 -24 0 -24Q13 -24 16 -13Q17 -9 21 -5Q0 -12 -21 -5Z"
        />
        <circle class="shirt" cx="11" cy="-14" r="3.6"/>
      }
      :bald => <path class="crease" d="M-6 -9.5Q0 -11 6 -9.5M-4 -12Q0 -13 4 -12"/>
      :bun | :curls | :parted => {}
    }
  </g>
}
