// The page's state, which is nearly all one Session. Every `now` here is on the page's clock.
import ./rules/contest { Contest }
import ./rules/green { forecast }
import ./rules/marks { Figure }
import ./rules/session { Holder, Session }

var current = Session()

pub live mode = @current.mode
pub live dance = @current.dance
pub live showing = @current.showing
pub live on_stage = @current.on_stage()
pub live has_music = @current.has_music()
pub live started_at = @current.started_at
pub live is_over = @current.is_over()
pub live can_start = @current.can_start()
pub live can_pause = @current.can_pause()

pub live hats_won = @current.hats_won()
pub live most_hats = @current.most_hats()
pub live best_dance = @current.album.best_dance
pub live is_new_best = @current.album.is_new_best
pub live in_strip = @current.in_strip()
pub live strip = @current.strip()
pub live can_save_strip = @current.can_save_strip()
pub live offers_best = @current.offers_best()

// A forecast is too slow for every frame, so it follows the pass and not the dance.
live pass = @on_stage.pass()
pub live dial_green = @pass.map(forecast) else []

pub fn start(now: F64) { @current.start(now) }
pub fn show(figure: Figure, now: F64) { @current.show(figure, now) }
pub fn catch_up(now: F64) { @current.catch_up(now) }
pub fn press(by: Holder, now: F64) { @current.press(by, now) }
pub fn release(by: Holder, now: F64) { @current.release(by, now) }
pub fn cancel(by: Holder) { @current.cancel(by) }
pub fn pause() { @current.pause() }
pub fn toggle_pause(now: F64) { @current.toggle_pause(now) }
pub fn toggle_best() { @current.toggle_best() }
pub fn recall_last_dance(kept: Contest) { @current.recall_last_dance(kept) }
pub fn recall_best_dance(kept: Contest) { @current.recall_best_dance(kept) }

// This stays true during a showing, which only takes the list away for a while.
pub var are_figures_open = false

pub fn set_figures_open(is_open: Bool) { @are_figures_open = is_open }
