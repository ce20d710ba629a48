// Whatever a mouse finds by resting on something has to be there for a keyboard too.
import test_tabs { css }
import server/scenarios { day, wait }
import ../helpers/accounts { joined }
import ../helpers/actions { comment_on, posted }
import ../main { play }

with scenarios, test_tabs

const has_tooltip = "main [title], main [data-tip]"

test "a customer's screens say nothing only in a tooltip" {
  set_time_limit(120s)
  play(() => {
    ann = joined("ann")
    comment_on(ann, posted(ann, "Dark mode"), "Any news?")
    wait(day * 200)

    tab = ann.open_tab("/votes")
    expect tab.count(css(has_tooltip)) == 0

    // A row's tooltip is when it was posted, which the request's own screen has to say.
    tab.click("Board")
    posted_at = tab.attribute(css(has_tooltip), "title") else panic("a row has its time")
    tab.click("Dark mode")
    expect tab.has_text(css(".byline"), posted_at)

    // Only the chart has any there, and its slider reads out each one.
    tab.click("Renew: Dark mode")
    expect tab.count(css(has_tooltip)) == tab.count(css(".trend rect"))
    for day_number in 0..=380 {
      column = css(".trend rect[x='{day_number}']")
      if tab.count(column) == 0 { continue }
      tab.type("Day on the chart", "{day_number}")
      expect tab.texts(css(".trend .readout")).first() == tab.attribute(column, "data-tip")
    }
  })
}
