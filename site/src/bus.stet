// A country bus with an open platform at the back, and buttons for wheels. Its parts are measured
// from the ground below its back end.
import math { tau }
import shading { Vec2, direction, fract, sin, vec2 }
import ./felt { Collage }

pub const floor: F32 = -3.6
const roof: F32 = -27.2
pub const seat: F32 = 15.6

const sill: F32 = -9.3
const lintel: F32 = -24.2
const wheel_radius: F32 = 3.5

const livery = 0xc9372f
const ivory = 0xf3e2b8
const brass = 0xdcae4e
const rubber = 0x3a3440
const glass = 0xcfe2e0
const uniform = 0x34456e
const skin = 0xe2a882

// The parts that are behind the passenger.
pub fn add_inside(edit art: Collage, time: F32) {
  art.box(0.8, lintel - 1, 8.5, floor, 0xa9c2c4, corner: 0.8)
  art.box(8, lintel - 1, 34, floor, glass)
  art.stroke(vec2(1.1, lintel), vec2(1.1, floor), 0.24, brass, material: :wood)
  art.box(7.9, lintel - 1, 9.1, sill + 1, livery)
  art.box(10.6, -17.4, 21.4, floor, 0x5f8a8c, corner: 1.8, material: :hemmed)
  art.stroke(vec2(22.3, lintel), vec2(22.3 + sin(time * 2.1) * 0.25, -22.2), 0.14, 0x8a5a3c)
  add_driver(edit art, time)
}

fn add_driver(edit art: Collage, time: F32) {
  head = vec2(28.9, -17.4 + sin(time * 2.6) * 0.08)
  hand = vec2(32.1, -12.3 + sin(time * 0.9) * 0.25)
  art.box(26.7, -15.8, 30.7, floor, uniform, corner: 1.7)
  art.disc(head + vec2(1.75, 0.2), 0.45, skin)
  art.disc(head, 1.85, skin)
  art.disc(head + vec2(0.95, -0.2), 0.17, rubber, material: :paint)
  art.stroke(head + vec2(0.8, 0.95), head + vec2(1.7, 0.75), 0.27, 0xe8e4dc)
  art.box(26.9, head.y - 2.5, 30.7, head.y - 0.9, uniform, corner: 0.6)
  art.stroke(head + vec2(0.4, -1), head + vec2(2.6, -0.85), 0.2, rubber)
  art.stroke(vec2(32.7, -13.8), vec2(31.9, -10.4), 0.24, rubber)
  art.stroke(vec2(28.7, -13.8), hand - vec2(0.8, 0), 0.72, uniform)
  art.disc(hand, 0.55, skin)
}

// The parts that are in front of the passenger, apart from the wheels.
pub fn add_body(edit art: Collage) {
  for pillar in [F32(24.2), 33.4] { art.box(pillar, lintel - 1, pillar + 1.2, sill + 1, livery) }

  art.box(11, roof - 2.1, 17.5, roof + 1, 0x9a6238, corner: 0.6, material: :hemmed)
  art.box(18.2, roof - 1.5, 22.6, roof + 1, 0x4f8a8a, corner: 0.6, material: :hemmed)
  art.box(-0.2, roof, 35.4, lintel, ivory, corner: 1.5, material: :hemmed)
  art.disc(vec2(40, -8.6), 1.1, 0xffd766)
  art.box(32, -11.4, 40, -2.8, livery, corner: 2.4, material: :hemmed)
  art.box(0, floor, 9, floor + 1.1, rubber, corner: 0.4)
  art.box(7.7, sill, 34.8, -2.4, livery, corner: 0.8, material: :hemmed)
  art.box(8.9, -7.9, 33.6, -7.1, ivory, corner: 0.4)
  art.stroke(vec2(37.5, -3.1), vec2(40.6, -3.1), 0.5, 0xc8c8cc, material: :wood)
}

pub fn add_wheels(edit art: Collage, rolled: F32) {
  for axle in [F32(14), 32] {
    hub = vec2(axle, -wheel_radius)
    art.disc(hub, wheel_radius, rubber)
    art.disc(hub, 2.4, 0xe9cf9a)
    art.disc(hub, 1.85, 0xd9b878, material: :paint)
    holes = List.filled_by(4, k => hub + direction(rolled / wheel_radius + F32(k) * tau / 4))
    for hole in holes { art.disc(hole, 0.36, rubber, material: :paint) }
    for k in 0..2 { art.stroke(holes[k], holes[k + 2], 0.16, livery) }
  }
}

// Puffs of fleece, which trail further behind when `haste` is nearer 1.
pub fn add_exhaust(edit art: Collage, time: F32, haste: F32) {
  for puff in 0..6 {
    age = fract(time * 0.55 + F32(puff) / 6)
    art.opacity = (1 - age) * min(age * 8, 1) * (0.6 + haste * 0.4)
    at = vec2(-0.3 - age * (6 + haste * 6), -2.4 - age * age * 2 + sin(F32(puff) * 5) * age)
    art.disc(at, 0.7 + age * (1.3 + haste), 0xaaa6b0, material: :fleece)
  }

  art.opacity = 1
}
