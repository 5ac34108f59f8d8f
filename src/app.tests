import ./progress { Progress }

type Move = hint | undo | hidden_cut(u8) | cut(Cut) | next | previous | restart | start_over

// What the player has seen of a level, by the ticket's rules.
data Seen {
  cuts: List<Cut> = [],
  hints: List<Cut> = [],
  ever_hinted: Set<Cut> = Set(),
  stars: Int? = none,
}

fn restarted(app: App) -> App {
  var progress = Progress.new()
  progress.record(app.seed, app.progress())
  read_back = Progress.decode(progress.encode()) else panic("the save is damaged")
  seed = read_back.choose_seed(:last, 0)
  App.resume(seed, read_back.open(seed, none))
}

fn App.pick_both(edit self, cut: Cut) {
  @pick(cut.from)
  @pick(cut.to)
}

test "through any moves and restarts, each pancake keeps its cuts, hints and first stars" (
  seed: Int,
  moves: [Move; 40],
) {
  var app = App.new(seed, 2), levels = Map<Int, Seen>()
  for move in moves {
    hidden = copy app.game.puzzle.hidden_cuts
    match move {
      :hint => app.ask_for_hint()
      :undo => app.undo()
      :hidden_cut(index) => app.pick_both(hidden[index % hidden.size])
      :cut(cut) => app.pick_both(cut)
      :next => app.change_level(1)
      :previous => app.change_level(-1)
      :restart => app = restarted(app)
      :start_over => app.start_over()
    }

    edit seen = levels.get_or_insert(app.level, Seen {})
    if app.notice is :hinted(hint) {
      seen.hints.push_unique(hint)
      seen.ever_hinted.add(hint)
    }

    if move is :start_over { seen = Seen { ..seen, cuts: [], hints: [] } }
    if move is :undo | :hidden_cut(_) | :cut(_) { seen.cuts = app.game.cuts }
    if seen.stars is none and app.game.is_won() {
      count = seen.ever_hinted.size
      seen.stars = if count == 0 { 3 } else if count == hidden.size { 1 } else { 2 }
    }

    expect app.game.cuts == seen.cuts and app.game.hints == seen.hints
    expect app.game.award.map(award => Int(award.stars)) == seen.stars
  }
}
