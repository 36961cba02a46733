// Where the parts of a bird are. It faces right, with its feet at the origin.
import ../rules/look { Legs, Look }
import ./shapes { Frame, Point }

pub data Pose { body: Frame, head: Frame, tail: Frame, leg_length: F64 }

table leg_length_of(legs: Legs) -> F64 {
  :stubby   => 15.0
  :middling => 44.0
  :stilts   => 88.0
}

pub fn Pose.new(look: Look) -> Pose {
  leg_length = leg_length_of(look.legs)
  degrees = if look.neck == :long { -11.0 } else { -18.0 }
  body = Frame { origin: Point(0.0, -30.0 - leg_length), degrees }
  head = match look.neck {
    :long => Frame { origin: body.point(62.0, -88.0), scale: 0.85 }
    :short => Frame { origin: body.point(44.0, -34.0) }
  }

  Pose { body, head, tail: Frame { origin: body.point(-57.0, -1.5), degrees: -5.0 }, leg_length }
}
