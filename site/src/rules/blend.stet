// Wax is counted in whole specks, and each speck keeps the dye that it was poured with for good.
// A mixed color is only specks of several dyes in one place.

pub type Dye = ivory | honey | scarlet | plum | ocean | jade

pub const dye_count = 6

// Some wax, with the number of specks of each dye in it.
pub type Blend {
  pub readonly specks: [Size; dye_count] = [0; dye_count],
  pub readonly total: Size = 0,
}
  claim @total == @specks.sum()

pub fn Blend.new() -> Blend { Blend {} }

pub fn Blend.plain(dye: Dye, amount: Size) -> Blend {
  claim result.total == amount
  claim every other: Dye {
    result.of(other) == (if other == dye { amount } else { 0 })
  }

  var specks: [Size; dye_count] = [0; dye_count]
  specks[Int(dye)] = amount
  Blend { specks, total: amount }
}

pub fn Blend.of(self, dye: Dye) -> Size { @specks[Int(dye)] }

pub fn Blend.add(edit self, other: Blend) {
  claim @total == old @total + other.total
  claim every dye: Dye { @of(dye) == old @of(dye) + other.of(dye) }

  for k in 0..dye_count { @specks[k] += other.specks[k] }
  @total += other.total
}

// Takes out `wanted` specks, or all that there are, with each dye in proportion.
pub fn Blend.scoop(edit self, wanted: Size) -> Blend {
  claim result.total == min(wanted, old @total) and @total == old @total - result.total
  claim every dye: Dye { @of(dye) + result.of(dye) == old @of(dye) }

  if wanted >= @total { return replace(edit self, Blend()) }

  // What's rounded off one dye's share is carried to the next, so that the shares add up.
  var specks: [Size; dye_count] = [0; dye_count]
  var carry = @total / 2
  for k in 0..dye_count {
    invariant 0 <= carry < @total and @total == old @total
    invariant specks.sum() * @total + carry == wanted * (old @specks)[..k].sum() + @total / 2
    invariant @specks.sum() + specks.sum() == @total
    invariant every j in 0..dye_count { @specks[j] + specks[j] == (old @specks)[j] }
    invariant every j in k..dye_count { specks[j] == 0 }

    due = wanted * @specks[k] + carry
    specks[k] = due / @total
    carry = due % @total
    @specks[k] -= specks[k]
  }

  @total -= wanted
  Blend { specks, total: wanted }
}
