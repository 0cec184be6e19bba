// A test may choose how the dice fall.
pub fn loaded(number: Size) -> Roll { Roll { number } }
