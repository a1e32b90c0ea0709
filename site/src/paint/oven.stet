// Paints the cake in the oven.
import browser
import ../oven/bake { Bake }
import ../oven/marbling { Marbling }
import ../oven/vector { Vector }
import ./bean { paint_swimmer }
import ./crust { paint_baked, paint_batter, paint_crust }
import ./shapes { Pen, circle, new_sheet, show_sheet, within }
import ./slices { paint_cuts, paint_emblems }
import ./streaks { baked_shades, flowing_shades, paint_streaks }
import ./tin { paint_tin }

// The parts of the picture that stay the same for a whole bake.
pub data Sheets { tin: Pen, baked: Pen }

pub fn Sheets.new(bake: Bake, pixels: Int) -> Sheets {
  (tin, baked) = (new_sheet(pixels), new_sheet(pixels))
  paint_tin(tin, bake.recipe.tin)
  paint_baked(baked, bake.cake.batter)
  Sheets { tin, baked }
}

pub fn paint_oven(pen: Pen, bake: Bake, marbling: Marbling, sheets: Sheets) {
  cake = bake.cake
  within(pen, circle(Vector {}, 1.01), () => {
    paint_batter(pen)
    paint_streaks(pen, marbling.flowing, flowing_shades)
    paint_crust(pen, cake.batter, () => {
      show_sheet(pen, sheets.baked)
      paint_streaks(pen, marbling.baked_in, baked_shades)
    })

    paint_cuts(pen, cake.plan.cutting)
  })

  show_sheet(pen, sheets.tin)
  paint_emblems(pen, cake.plan.cutting, cake.bean_slice())
  paint_swimmer(pen, bake)
}
