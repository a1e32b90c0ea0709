// Paints the cake in the oven.
import browser
import ../oven/bake { Bake }
import ../oven/marbling { Marbling }
import ../oven/vector { position_of }
import ../rules/spot { Spot }
import ./bean { paint_bean_outline, paint_swimmer }
import ./bubbles { paint_bubble }
import ./crust { paint_baked, paint_batter, paint_crumb, paint_crust }
import ./fruit { paint_fruit }
import ./pearls { paint_pearl }
import ./ripples { paint_ripples }
import ./shapes { Pen, is_wiped, new_sheet, show_sheet }
import ./skewer { paint_mark, paint_skewer }
import ./streaks { baked_shades, flowing_shades, paint_streaks }
import ./tin { paint_tin }
import ./wedges { paint_cuts, paint_emblems, paint_goal }

// The parts of the picture that needn't be painted again for every frame.
pub type Sheets {
  seed: Int,
  tin: Pen,
  pub readonly baked: Pen,
  pub readonly crumb: Pen,
  streaks_baked: Int = 0,
}

pub fn Sheets.new(bake: Bake, pixels: Int) -> Sheets {
  (tin, baked, crumb) = (new_sheet(pixels), new_sheet(pixels), new_sheet(pixels))
  paint_tin(tin, bake.recipe.tin)
  paint_baked(baked, bake.cake.batter)
  paint_crumb(crumb)
  Sheets { seed: bake.seed, tin, baked, crumb }
}

pub fn Sheets.catch_up(edit self, bake: Bake, marbling: Marbling, pixels: Int) {
  is_any_wiped = [@tin, @baked, @crumb].any(sheet => is_wiped(sheet))
  if @seed != bake.seed or @tin.canvas.width != pixels or is_any_wiped {
    self = Sheets(bake, pixels)
  }

  paint_streaks(@baked, marbling.baked_in[@streaks_baked..], baked_shades)
  @streaks_baked = marbling.baked_in.size
}

pub fn paint_oven(
  pen: Pen,
  bake: Bake,
  marbling: Marbling,
  sheets: Sheets,
  marked_slice: Int?,
  place_back: Spot?,
) {
  cake = bake.cake
  paint_batter(pen)
  paint_streaks(pen, marbling.flowing, flowing_shades)
  paint_crust(pen, cake.batter, sheets.baked)

  // Fruit that's baked in is dimmed, since it's no longer in the way.
  for piece in bake.fruit {
    paint_fruit(pen, piece, opacity: if cake.batter.is_set(piece.spot) { 0.55 } else { 1.0 })
  }

  for pearl in bake.pearls { paint_pearl(pen, pearl, cake.batter) }
  paint_cuts(pen, cake.plan.cutting)
  show_sheet(pen, sheets.tin)
  if marked_slice is some(slice) { paint_goal(pen, cake.plan.cutting, slice, bake.favorite) }
  paint_mark(pen, cake.batter)
  paint_emblems(pen, cake.plan.cutting, cake.bean_slice())
  for bubble in bake.bubbles { paint_bubble(pen, bubble.position(), bubble.radius()) }
  if place_back is some(spot) {
    paint_bean_outline(pen, position_of(spot), bake.swimmer.facing)
  }

  paint_ripples(pen, bake)
  paint_skewer(pen, cake.batter)
  paint_swimmer(pen, bake)
}
