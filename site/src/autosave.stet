// The tasks that resume a saved game, and save it as it goes. A find, a keepsake or a trip is also
// saved at once, where it happens.
import ./current
import ./game
import ./hand
import ./saves

// A save may be older than a change to how villages are built, and have the player in a wall.
task start_in_the_open {
  current.change((edit visit) => visit.step_clear(game.world.ruins))
}

task keep_pose {
  run while game.phase != :remembering
  restart on game.pose

  await sleep(400ms)
  saves.keep_pose(game.village_number, game.pose)
}

// A reload in a memory comes back to its viewpoint, wherever another tab has been since.
task keep_viewpoint {
  run while game.phase == :remembering

  loop {
    saves.keep_pose(game.village_number, hand.picture.viewpoint)
    await Window.wait_for(["pagehide"])
  }
}

// There may be room by now for a save that failed.
task keep_finds_on_parting {
  loop {
    await Window.wait_for(["visibilitychange", "pagehide"])
    saves.keep_finds(current.playing)
  }
}
