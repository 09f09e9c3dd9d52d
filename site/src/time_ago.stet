// How long ago something happened. The widget calls the first minute "now", which reads as if it
// were still going on.
import locale
import widgets/relative_time { RelativeTime }

pub view TimeAgo(at: Moment) {
  var now = Clock.now()
  live is_fresh = @now < at + 1m

  task watch_the_clock {
    restart on at

    @now = Clock.now()
    while @is_fresh {
      await sleep(5s)
      @now = Clock.now()
    }
  }

  if @is_fresh {
    <time datetime="{at}" title={locale.date_time(at)}>"just now"</time>
  } else {
    <RelativeTime at={at} is_past={true}/>
  }
}
