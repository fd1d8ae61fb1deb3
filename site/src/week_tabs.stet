// A row of weeks that scrolls sideways, and the selected one's panel.
import widgets/tabs

pub view WeekTabs(
  count: Size,
  selected: Int,
  on.select: Int,
  summary: view(Int),
  children: view(),
) {
  task keep_in_view {
    restart on selected

    Window.scroll_into_view("week-{selected}")
  }

  <tabs.Tabs
    id="weeks"
    class="week-tabs"
    aria-label="Weeks"
    items={List.filled_by(count, i => i + 1)}
    selected={selected}
    on.select={on.select(value)}
  >
    view label(number) {
      <div id="week-{number}" class="week-summary">summary(number)</div>
    }
  </tabs.Tabs>
  <tabs.Panel id="weeks" class="stack">children()</tabs.Panel>
}
