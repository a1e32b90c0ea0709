// Paints the cake in the oven.
import browser
import ../oven/bake { Bake }
import ../oven/vector { Vector }
import ./bean { paint_swimmer }
import ./crust { paint_baked, paint_batter, paint_crust }
import ./shapes { Pen, circle, new_sheet, show_sheet, within }
import ./tin { paint_tin }

// The parts of the picture that stay the same for a whole bake.
pub data Sheets { tin: Pen, baked: Pen }

pub fn Sheets.new(bake: Bake, pixels: Int) -> Sheets {
  (tin, baked) = (new_sheet(pixels), new_sheet(pixels))
  paint_tin(tin, bake.recipe.tin)
  paint_baked(baked, bake.cake.batter)
  Sheets { tin, baked }
}

pub fn paint_oven(pen: Pen, bake: Bake, sheets: Sheets) {
  within(pen, circle(Vector {}, 1.01), () => {
    paint_batter(pen)
    paint_crust(pen, bake.cake.batter, sheets.baked)
  })

  show_sheet(pen, sheets.tin)
  paint_swimmer(pen, bake)
}
