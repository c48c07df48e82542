// The account of lost truck time.

pub type Cause = dust | slippery_ground | following_cart | queueing

// Lost truck seconds, by cause.
pub data Losses {
  // Slowed or stopped by a dust cloud.
  dust: Size = 0,
  // Slowed by a wet ramp.
  slippery_ground: Size = 0,
  // Held behind a water cart.
  following_cart: Size = 0,
  // Waiting for another truck to load, tip or merge.
  queueing: Size = 0,
}

pub spec fn Losses.charged_to(self, cause: Cause) -> Int {
  match cause {
    :dust => @dust
    :slippery_ground => @slippery_ground
    :following_cart => @following_cart
    :queueing => @queueing
  }
}

pub spec fn Losses.charged_in_all(self) -> Int {
  @dust + @slippery_ground + @following_cart + @queueing
}

// Returns the seconds that were lost to all the causes together.
export fn Losses.total(self) -> Int {
  claim result == @charged_in_all()

  @dust + @slippery_ground + @following_cart + @queueing
}

// Counts one lost second.
pub fn Losses.charge(edit self, cause: Cause) {
  // **One cause.** The second goes to this cause, and to no other.
  claim every other: Cause {
    @charged_to(other) == (old self).charged_to(other) + if other == cause { 1 } else { 0 }
  }

  match cause {
    :dust => @dust += 1
    :slippery_ground => @slippery_ground += 1
    :following_cart => @following_cart += 1
    :queueing => @queueing += 1
  }
}
