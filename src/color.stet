// What can be known about one channel of an image, and what an operation can ask of it or do to it.

pub type Channel = r | g | b | a

// The channels that hold color.
pub const rgb: [Channel; 3] = [:r, :g, :b]

// An encoding is unknown if the table doesn't list its name, or if nobody named it.
pub type Encoding = known(Text) | unknown(Text)

pub fn Encoding.label(self) -> Str {
  match self {
    :known(name) | :unknown(name) => name
  }
}

pub const unnamed: Encoding = :unknown("unknown")

// Whether color has been multiplied by transparency. It makes no difference to opaque color.
pub type Alpha = straight | premultiplied | opaque

// What an operation does to a channel. A field that's none leaves that part as it was. There's no
// way to say that highlights are restored.
pub data Change { encoding: Encoding? = none, alpha: Alpha? = none, clips: Bool = false }

// What an operation needs of a channel. A field that's none accepts anything.
pub data Expectation {
  encoding: Encoding? = none,
  alpha: Alpha? = none,
  needs_highlights: Bool = false,
}
