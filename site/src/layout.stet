// Follows the window, and any notice, to give the map its size.
import ./flight/viewport { Viewport }
import ./legs
import ./narration
import ./unread

pub var screen = Viewport(Window.size())

live has_notice = unread.notice is not none or legs.is_damaged

task follow_window {
  restart on @has_notice

  loop {
    @screen = Viewport(Window.size(), has_notice: @has_notice)
    narration.look()
    await Window.wait_for(["resize"])
  }
}
