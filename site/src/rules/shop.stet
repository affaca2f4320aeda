// What the takings can be spent on.
import ./kit { Helper, Kit }
import ./sight { Paddle }
import ./tricks { Trick }

pub type Item = trick(Trick) | paddle(Paddle) | helper(Helper)

pub table Item.price(self) -> Size {
  :trick(:snatch) or :trick(:empty_cone) or :paddle(:short) => 0
  :trick(:flip)        => 120
  :trick(:bell)        => 200
  :trick(:windmill)    => 350
  :trick(:stretch)     => 550
  :trick(:toss)        => 800
  :paddle(:long)       => 150
  :paddle(:grand)      => 500
  :paddle(:mast)       => 1000
  :helper(:tea_seller) => 250
  :helper(:scooper)    => 350
  :helper(:usher)      => 300
  :helper(:cashier)    => 700
}

pub fn Item.title(self) -> Text {
  match self {
    :trick(trick) => trick.title
    :paddle(paddle) => paddle.title
    :helper(helper) => helper.title
  }
}

pub fn Item.is_in(self, kit: Kit) -> Bool {
  match self {
    :trick(trick) => kit.tricks.has(trick)
    :paddle(paddle) => Int(paddle) <= Int(kit.paddle)
    :helper(helper) => kit.employs(helper)
  }
}

pub fn Item.add_to(self, edit kit: Kit) {
  match self {
    :trick(trick) => kit.tricks.push(trick)
    :paddle(paddle) => kit.paddle = paddle
    :helper(helper) => kit.helpers.push(helper)
  }
}
