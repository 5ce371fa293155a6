// Short ways for a test to name a hand.

pub fn ann(beat: Int) -> Hand { Hand { juggler: :ann, beat } }
pub fn ben(beat: Int) -> Hand { Hand { juggler: :ben, beat } }
