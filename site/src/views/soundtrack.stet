// Follows the game, and cues a sound for whatever has just happened in it.
import icons { Icon }
import ../game
import ../oven/bake { Event }
import ../saves
import ../sound { Cue }
import ./bake_button { BakeButton }

live opened_count = if game.scene is :serving(feast, _, _) { feast.opened_count() } else { 0 }
live is_bean_found = game.scene is :serving(feast, _, _) and feast.is_bean_found()

table cue_for(event: Event, pearls: Int) -> Cue {
  :wriggled      | _ => :wriggle
  :caught_bubble | _ => :lift
  :surfaced      | _ => :pop
  :bumped        | _ => :bump
  :gathered      | _ => :pearl(pearls)
  :baked_in      | _ => :snug
  :lost_bubble   | _ => :pop
  :doubled_back  | _ => :double_back
}

pub view Soundtrack() {
  task carol {
    run while game.is_swimming

    await sound.play_carol()
  }

  task events {
    restart on game.bake.history.size

    latest = game.bake.history.last() else return
    sound.play(cue_for(latest.event, game.bake.pearls_gathered()))
  }

  task glimpses {
    restart on game.bake.cake.glimpses_seen().size

    if not game.bake.cake.glimpses_seen().is_empty() { sound.play(:glimpse) }
  }

  task skewer {
    run while game.bake.cake.batter.marked_patch() is not none

    sound.play(:skewer)
  }

  task oven_timer {
    run while game.bake.cake.batter.is_done()

    sound.play(:ding)
  }

  task slices {
    restart on @opened_count

    if @opened_count > 0 { sound.play(:crumbs) }
  }

  task crowning {
    run while @is_bean_found

    sound.play(if game.scene is :serving(_, _, :favorite_crowned) { :crown } else { :near_miss })
  }

  task finale {
    run while game.scene is :finale(_, _)

    :finale(holiday, _) = game.scene else return
    sound.play(if holiday.is_won() { :triumph } else { :near_miss })
  }

  <BakeButton
    class="icon sound"
    aria-label="Sound"
    aria-pressed={saves.is_sound_on}
    on.press={saves.toggle_sound()}
  >
    <Icon name={if saves.is_sound_on { icons.volume_2 } else { icons.volume_x }}/>
  </BakeButton>
}
