import ./progress { Progress }

type Move = hint | undo | hidden_cut(u8) | cut(Cut) | next | previous | restart | start_over

// A model of one level. It keeps its cuts and its visible hints until the player changes them, and
// its first win sets the stars by every hint that was ever revealed.
data LevelModel {
  cuts: List<Cut> = [],
  visible_hints: List<Cut> = [],
  seen_hints: Set<Cut> = Set(),
  stars: Int? = none,
}

fn restarted(app: App) -> App {
  var progress = Progress.new()
  progress.record(app.seed, app.progress())
  read_back = Progress.decode(progress.encode()) else panic("the save is damaged")
  seed = read_back.choose_seed(:last, 0)
  App.resume(seed, read_back.open(seed, none))
}

fn App.pick_both(edit self, cut: Cut) {
  @pick(cut.from)
  @pick(cut.to)
}

test "through any moves and restarts, each pancake keeps its cuts, hints and first stars" (
  seed: Int,
  moves: [Move; 40],
) {
  var app = App.new(seed, 2), levels = Map<Int, LevelModel>()
  for move in moves {
    hidden = copy app.game.puzzle.hidden_cuts
    match move {
      :hint => app.ask_for_hint()
      :undo => app.undo()
      :hidden_cut(index) => app.pick_both(hidden[index % hidden.size])
      :cut(cut) => app.pick_both(cut)
      :next => app.change_level(1)
      :previous => app.change_level(-1)
      :restart => app = restarted(app)
      :start_over => app.start_over()
    }

    edit model = levels.get_or_insert(app.level, LevelModel {})
    if app.notice is :hinted(hint) {
      model.visible_hints.push_unique(hint)
      model.seen_hints.add(hint)
    }

    if move is :start_over { model = LevelModel { ..model, cuts: [], visible_hints: [] } }
    if move is :undo | :hidden_cut(_) | :cut(_) { model.cuts = app.game.cuts }
    if model.stars is none and app.game.is_won() {
      count = model.seen_hints.size
      model.stars = if count == 0 { 3 } else if count == hidden.size { 1 } else { 2 }
    }

    expect app.game.cuts == model.cuts and app.game.visible_hints == model.visible_hints
    expect app.game.award.map(award => Int(award.stars)) == model.stars
  }
}
