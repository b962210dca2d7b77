// What the donkey has on his back, and what water and sunshine do to it.

pub type Count = Int where it >= 0

// Salt is counted in whole measures, and sponges one by one.
pub data Goods { salt: Count = 0, sponges: Count = 0 }

pub fn Goods.is_empty(self) -> Bool { @salt == 0 and @sponges == 0 }

pub fn Goods.plus(self, other: Goods) -> Goods {
  Goods { salt: @salt + other.salt, sponges: @sponges + other.sponges }
}

pub fn Goods.minus(self, other: Goods) -> Goods {
  Goods { salt: @salt - other.salt, sponges: @sponges - other.sponges }
}

// Sponges that were picked up at different times can be differently wet, so there are three heaps.
pub data Pack { salt: Count = 0, dry: Count = 0, damp: Count = 0, soaked: Count = 0 }

pub fn Pack.sponges(self) -> Count { @dry + @damp + @soaked }

pub fn Pack.water(self) -> Count { @damp + 2 * @soaked }

pub fn Pack.weight(self) -> Count {
  claim result == @salt + 1 * @dry + 2 * @damp + 3 * @soaked

  @salt + @sponges() + @water()
}

// A ford dissolves as many measures as it's deep, and soaks every sponge.
pub fn Pack.after_ford(self, depth: Count) -> Pack {
  claim result.salt == max(@salt - depth, 0)
  claim result.sponges() == @sponges() and result.soaked == @sponges()

  Pack { salt: @salt - min(@salt, depth), soaked: @sponges() }
}

// A sunny stretch makes soaked sponges damp, and damp ones dry.
pub fn Pack.after_sun(self) -> Pack {
  claim result.salt == @salt and result.sponges() == @sponges()
  claim result.soaked == 0 and result.weight() == @weight() - @damp - @soaked

  Pack { salt: @salt, dry: @dry + @damp, damp: @soaked }
}

// New sponges are dry.
pub fn Pack.plus(self, goods: Goods) -> Pack {
  claim result.salt == @salt + goods.salt and result.sponges() == @sponges() + goods.sponges
  claim result.water() == @water()

  Pack { ..self, salt: @salt + goods.salt, dry: @dry + goods.sponges }
}

// He's glad to be rid of the wettest sponges first.
pub fn Pack.minus(self, goods: Goods) -> Pack {
  require goods.salt <= @salt and goods.sponges <= @sponges()
  claim result.salt == @salt - goods.salt and result.sponges() == @sponges() - goods.sponges
  claim if result.damp < @damp { result.soaked == 0 }
  claim if result.dry < @dry { result.water() == 0 }

  soaked = min(goods.sponges, @soaked)
  damp = min(goods.sponges - soaked, @damp)
  dry = goods.sponges - soaked - damp
  Pack { salt: @salt - goods.salt, dry: @dry - dry, damp: @damp - damp, soaked: @soaked - soaked }
}
