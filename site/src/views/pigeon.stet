// A pigeon on its pin. Its red beak is the needle's north end, and its colors are in pigeon.css.
import ../rules/bird { Bird }
import ../rules/vector { Vector }
import ./drawing { point }

const body =
  "M10.5-6.5C8-3.5 4-6.5-2-5.8C-8-5-12-2.8-17-2.6L-17 2.2C-11 2.6-8 9 2 9C10 9 15.5 5 16-2Z"

const folded_wing = "M6.5-1C5-6.5-6-6.5-15.5 .2C-9 2.5-5 6 1 5.6C5 5.3 7.2 2.5 6.5-1Z"
const raised_wing = "M6 0C9-8 4-17-6-22L-5.5-17.5L-9.5-17L-7.5-13L-11-11.5L-8-8L-10-5.5L-4 1Z"

// All that a drawing shows of a bird. It's rounded, so a bird that's barely moved isn't drawn
// again.
pub data Pose { degrees: F64, is_flapping: Bool }

pub fn Pose.of(bird: Bird) -> Pose {
  Pose { degrees: (bird.heading.to_degrees() * 2.0).round() / 2.0, is_flapping: bird.is_flapping() }
}

// A pigeon that faces left is mirrored, so that it's never upside down.
pub view Pigeon(number: Int, place: Vector, pose: Pose) {
  live mirror = if 90.0 < pose.degrees < 270.0 { -1 } else { 1 }

  <g
    class="pigeon {plumage(number)}"
    transform="translate({point(place)}) rotate({pose.degrees}) scale(1 {@mirror})"
  >
    <Plumes is_flapping={pose.is_flapping}/>
  </g>
}

// A bird that's turning fast throws up its wing, so a cascade shows as a wave of wings.
view Plumes(is_flapping: Bool) {
  <path class="beak-and-feet" d="M17-5.6L22-2.6L17-2ZM1 8h1.4v3.2h3v1.3h-6v-1.3h1.6Z"/>
  <path class="tail" d="M-16-2.7L-21-3Q-22 0-21 2.8L-16 2.3Z"/>
  <path class="feathers" d={body}/>
  <path class="collar" d="M10.5-6.5Q9-4.6 6.5-4.8Q7 3 13.2 4.6Q15.6 2 16-2Z"/>
  <circle class="head" cx="13.6" cy="-4.4" r="4.5"/>
  <circle class="eye" cx="14.7" cy="-5.2" r="1.25"/>
  <path
    class="wing"
    class.raised={is_flapping}
    d={if is_flapping { raised_wing } else { folded_wing }}
  />
  <path
    class="bars"
    d={
      if is_flapping {
        "M-2.5-4L-1-10M-6-6L-4.5-13"
      } else {
        "M-4-3.6Q-6 0-3.6 4M-7.6-2.6Q-9.2 0-7.4 2.6"
      }
    }
  />
}

// Most pigeons are blue-gray, but any crowd of them has a few that are white, brown or sooty.
fn plumage(number: Int) -> Literal {
  if number % 37 == 11 { return "white" }
  if number % 29 == 5 { return "brown" }
  if number % 7 == 3 { "sooty" } else { "slate" }
}
