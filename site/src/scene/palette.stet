// The colors that tell things apart. style.css has the same ones, for the flags and the panels.
import shading { Rgb, srgb }
import ../play/fleet { roster }
import ../rules/cargo { Crate, outer_quay }

const breakers: [Rgb; 3] = [srgb(0xe5392d), srgb(0xf08114), srgb(0xc23fb4)]

pub const vessels: List<Rgb> = List.filled_by(roster.size, id => match roster[id].hull {
  :breaker => breakers[id]
  :light => srgb(0xf7dc6a)
  :medium => srgb(0x5fd3a0)
  :strong => srgb(0x8aa8ff)
})

pub const supplies = srgb(0xf26b3a)
pub const timber = srgb(0xd9b07c)
pub const shadow = srgb(0x102545)

pub fn of_crate(crate: Crate) -> Rgb {
  if crate.bound_for == outer_quay { timber } else { supplies }
}
