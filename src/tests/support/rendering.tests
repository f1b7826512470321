// Renders one pixel of a shot, by a compositor's arithmetic and none of the checker's rules.
import ./drafts { Draft, input_of }

// Returns how much light gets through each node's image, which is one minus its alpha. A
// transparent source, a new matte and a grade of alpha let half through. There's no telling what a
// user's own operation does to a pixel.
pub fn transparencies(drafts: [Draft]) -> List<F64> {
  require drafts.all(draft => draft.tool is not :custom(_))

  var images = List<F64>()
  for position, draft in drafts {
    main = images.get(input_of(position, draft.main)) else 0.0  // Only a source comes first.
    side = images.get(input_of(position, draft.side)) else 0.0
    mask = images.get(input_of(position, draft.mask)) else 0.0
    images.push(match draft.tool {
      :source(_, state, _) => if state == :opaque or draft.is_disabled() { 0.0 } else { 0.5 }
      _ if draft.is_disabled() => main
      :keyer => 0.5
      :copy_alpha(band) => if band == :a { side } else { 0.5 }
      :over(is_masked) => blend(main * side, main, if is_masked { mask } else { 0.0 })
      :dissolve => blend(main, side, 0.5)
      :grade(bands, is_masked, _) if bands.has(:a) => {
        blend(blend(main, 1.0, 0.5), main, if is_masked { mask } else { 0.0 })
      }
      else => main
    })
  }

  images
}

// Returns each node's red, green and blue, if every source is white and no grade changes color.
pub fn whites(drafts: [Draft]) -> List<List<F64>> {
  through = transparencies(drafts)
  var images = List<List<F64>>()
  for position, draft in drafts {
    alpha = 1.0 - through[position]
    main = images.get(input_of(position, draft.main)) else []  // Only a source comes first.
    side = images.get(input_of(position, draft.side)) else []
    past_side = through[input_of(position, draft.side)]
    past_mask = through[input_of(position, draft.mask)]
    images.push(List.filled_by(3, at => match draft.tool {
      :source(_, state, _) => if state == :premultiplied { alpha } else { 1.0 }
      _ if draft.is_disabled() => main[at]
      :premult => main[at] * alpha
      :unpremult => main[at] / alpha
      :saturation => (main[0] + main[1] + main[2]) / 3.0
      :shuffle(red, green, blue) => (main + [alpha])[Int([red, green, blue][at])]
      :over(is_masked) => {
        blend(side[at] + main[at] * past_side, main[at], if is_masked { past_mask } else { 0.0 })
      }
      :dissolve => blend(main[at], side[at], 0.5)
      else => main[at]
    }))
  }

  images
}

fn blend(from: F64, to: F64, amount: F64) -> F64 { from * (1.0 - amount) + to * amount }
