// Renders one pixel of a shot, by a compositor's arithmetic and none of the checker's rules.
import ./drafts { Draft, input_of }

// Returns how much light gets through each node's image, which is one minus its alpha. A
// transparent source, a new matte and a grade of alpha let half through. There's no telling what a
// user's own operation does to a pixel.
pub fn transparencies(drafts: [Draft]) -> List<F64> {
  require drafts.all(draft => draft.tool is not :custom(_))

  var images = List<F64>()
  for position, draft in drafts {
    main = images.get(input_of(position, draft.main)) else 0.0  // Only a source comes first.
    side = images.get(input_of(position, draft.side)) else 0.0
    mask = images.get(input_of(position, draft.mask)) else 0.0
    images.push(match draft.tool {
      :source(_, state, _) => if state == :opaque or draft.is_disabled() { 0.0 } else { 0.5 }
      _ if draft.is_disabled() => main
      :keyer => 0.5
      :copy_alpha(band) => if band == :a { side } else { 0.5 }
      :over(is_masked) => blend(main * side, main, if is_masked { mask } else { 0.0 })
      :dissolve => blend(main, side, 0.5)
      :grade(bands, is_masked, _) if bands.has(:a) => {
        blend(blend(main, 1.0, 0.5), main, if is_masked { mask } else { 0.0 })
      }
      else => main
    })
  }

  images
}

fn blend(from: F64, to: F64, amount: F64) -> F64 { from * (1.0 - amount) + to * amount }
