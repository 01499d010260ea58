// A spiral marks the eye of each whirlpool.
import ../rules/whirlpools { Whirlpool }
import ./drawing { point }

// It winds clockwise, inward.
const spiral = "M-9 0A9 9 0 0 1 9 0A7 7 0 0 1-5 0A4.7 4.7 0 0 1 4.4 0A2.4 2.4 0 0 1-.4 0"

pub view Eddies(whirlpools: [Whirlpool]) {
  for whirlpool in whirlpools key point(whirlpool.middle) {
    <g
      class="whirlpool"
      transform="translate({point(whirlpool.middle)}) scale(1 {if whirlpool.is_clockwise { 1 } else { -1 }})"
    >
      <circle r="13"/>
      <path d={spiral}/>
    </g>
  }
}
