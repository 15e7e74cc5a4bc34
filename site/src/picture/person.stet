// The people. person.css gives each of them their clothes and colors.
import ../household { Family, Household }
import ../setting { Bag, Shoes }
import ../visit { Visit, Walker }
import ./pose { Leg, pose_at }
import ./stairs { Point }

const adult_leg = 112.0

fn role_of(walker: Walker) -> Literal {
  if walker is :member(member) { member.name } else { "stranger" }
}

table height_of(walker: Walker) -> F64 {
  :member(:gran)   => 0.9
  :member(:father) => 1.05
  :member(:child)  => 0.72
  else             => 1.0
}

// Someone on the stairs, `time` milliseconds into their visit.
pub view Person(visit: Visit, household: Household, time: F64) {
  live height = height_of(visit.walker)
  live pose = pose_at(visit.walker.gait(household), time, adult_leg * @height)
  live arm_swing = (@pose.left.foot.heel.x - @pose.right.foot.heel.x) * 0.3

  <g class="person" data-role={role_of(visit.walker)} data-family={household.family.name}>
    <g class="far"><Limb hip={@pose.hip} leg={@pose.left} shoes={visit.setting.shoes}/></g>
    <Limb hip={@pose.hip} leg={@pose.right} shoes={visit.setting.shoes}/>
    <g transform="translate({@pose.hip.xy()}) scale({@height}) rotate(3)">
      <Torso walker={visit.walker}/>
      <g transform="translate(3 -106) scale({(1.0 / @height).sqrt()})">
        <Head walker={visit.walker}/>
      </g>
      <g transform="translate(0 -70) rotate({(-@arm_swing).to_fixed(1)})">
        <Shopping bag={visit.setting.bag}/>
        <circle class="skin" cx="8" cy="68" r="7"/>
        <path class="sleeve" d="M 0 0 L -2 32 L 6 58"/>
      </g>
    </g>
  </g>
}

// A head and shoulders, for a button or a list.
pub view Portrait(walker: Walker, family: Family) {
  <svg
    class="person portrait"
    viewBox="-36 -40 76 76"
    aria-hidden="true"
    data-role={role_of(walker)}
    data-family={family.name}
  >
    <g transform="translate(-2 106)"><Torso walker={walker}/></g>
    <Head walker={walker}/>
  </svg>
}

view Limb(hip: Point, leg: Leg, shoes: Shoes) {
  <path class="leg" d="M {hip.xy()} L {leg.knee.xy()} L {leg.ankle.plus(0.0, -4.0).xy()}"/>
  <g transform="translate({leg.foot.heel.xy()}) rotate({(-leg.foot.tilt).to_fixed(1)})">
    <Shoe shoes={shoes}/>
  </g>
}

view Torso(walker: Walker) {
  <rect class="skin" x="-4" y="-92" width="13" height="16"/>
  match walker {
    :stranger(_) => <path
      class="top"
      d="M -16 -92 L 2 -80 L 16 -88 Q 22 -30 27 44 H -28 Q -22 -40 -16 -92 Z"
    />
    :member(:gran | :mother) => <path
      class="top"
      d="M -17 -66 Q 0 -98 19 -66 L 17 -24 L 29 30 H -28 L -16 -24 Z"
    />
    :member(_) => <path class="top" d="M -19 -66 Q 0 -98 20 -66 L 20 8 H -19 Z"/>
  }
}

view Head(walker: Walker) {
  if walker == :member(:mother) {
    <path class="hair" d="M 6 -23 C -30 -28 -30 10 -26 26 Q -10 30 0 18 Z"/>
  }
  <circle class="skin" r="20"/>
  <path class="skin" d="M 18 -4 l 7 9 l -8 3 Z"/>
  <circle class="ink" cx="10" cy="-2" r="2.2"/>
  match walker {
    :member(:gran) => {
      <path
        class="hair"
        d="M 17 -12 C 4 -32 -32 -20 -18 11 C -6 8 -6 -8 17 -12 Z M -17 -29 a 10 10 0 1 0 .1 0"
      />
      <path class="line" d="M 11 -8 a 6 6 0 1 0 .1 0 M 5 -3 h -10"/>
    }
    :member(:mother) => <path
      class="hair"
      d="M 19 -9 C 12 -32 -30 -24 -19 12 C -4 8 -2 -6 6 -12 Z"
    />
    :member(:father) => <path
      class="hair"
      d="M 17 -13 C 8 -30 -28 -24 -19 6 L -7 2 C -6 28 20 28 19 9 L 2 7 L -3 -10 Z"
    />
    :member(:child) => <path
      class="hair"
      d="M 20 -8 l 2 -13 l -8 2 l -2 -10 l -8 6 l -7 -7 l -3 9 C -26 -16 -22 2 -18 9 L -6 -8 Z"
    />
    :stranger(_) => <path
      class="hat"
      d="M -30 -6 L -18 -12 L -15 -31 Q 0 -26 14 -31 L 18 -12 L 32 -8 Q 0 -2 -30 -6 Z"
    />
  }
  if walker is :member(_) { <path class="line" d="M 7 11 q 5 4 9 1"/> }
}

view Shopping(bag: Bag) {
  match bag {
    :nothing => {}
    :groceries => <path class="loaf" d="M 20 92 L 31 66"/> <path class="leek" d="M -4 92 L -11 70"/>
    :bottles => <path
      class="bottle"
      d="M -9 92 v -10 l 3 -5 v -9 h 4 v 9 l 3 5 v 10 Z M 16 92 v -12 l 3 -5 v -9 h 4 v 9 l 3 5 v 12 Z"
    />
  }
  if bag != :nothing {
    <path class="line" d="M -2 86 Q 8 54 18 86"/>
    <path class="bag" d="M -13 84 h 42 l 3 40 h -48 Z"/>
  }
}

// Each shoe is an upper and a trim, with its heel at the origin.
table outline(shoes: Shoes) -> (Str, Str) {
  :slippers => ("M -3 0 v -7 h 14 q 4 -7 12 -5 q 11 3 10 12 Z", "M 20 -19 a 5 5 0 1 0 .1 0")
  :heels    => ("M -1 0 l -2 -17 q 3 -4 7 -1 q 7 9 16 10 l 13 6 v 2 h -16 q -7 -2 -13 -10 l -2 10 Z", "M -1.5 -2 h 4 v 2 h -4 Z")
  :boots    => ("M -4 0 v -30 h 20 v 14 q 18 2 18 16 Z", "M -5 -4 h 40 v 5 h -22 v -2 h -5 v 2 h -13 Z")
  :sneakers => ("M -4 0 v -15 q 8 4 16 -2 q 8 7 17 8 q 5 2 4 9 Z", "M -5 -4 h 39 v 4 h -39 Z")
  :clogs    => ("M -3 0 v -13 h 12 q 6 -8 16 -2 l 12 -1 q -2 14 -12 16 h -14 v -3 h -4 v 3 Z", "M 17 -13 a 3 3 0 1 0 .1 0")
  :wellies  => ("M -4 0 l -1 -40 h 23 l -2 26 q 17 2 17 14 Z", "M -6 -42 h 25 v 6 h -25 Z")
}

view Shoe(shoes: Shoes) {
  (upper, trim) = outline(shoes)

  <g data-shoes={shoes.name}><path class="upper" d={upper}/><path class="trim" d={trim}/></g>
}

pub view ShoeIcon(shoes: Shoes) {
  <svg class="shoe-icon" viewBox="-8 -43 48 46" aria-hidden="true"><Shoe shoes={shoes}/></svg>
}
