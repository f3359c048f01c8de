// A separate program expects the small paper's shops to sell 19.09, 23.78, 27.89, 31.11, 33.36,
// 34.71 and 35.45 copies, from runs of 50 to 80, and 36.08 with no limit. Each sale brings £1, and
// each copy costs 30p. The page rounds each run's takings down, so a gain may differ by a penny.
import test_tabs { BrowserTab, css }
import ../fixture { small_paper }
import ../helpers { bundles, open_paper, verdict }
import ../rules/paper { Paper }

with test_tabs

fn open_with_run(run: Copies) -> BrowserTab { open_paper("/plan", Paper { ..small_paper(), run }) }

test "a run that's too short is told so, and can be lengthened" {
  tab = open_with_run(60)
  expect verdict(tab)
    == "Yes, by about £2.47. Another 10 copies would cost £3.00. About 5 should sell, bringing in £5.47. Make it 70"
  tab.click("Make it 70")
  expect tab.value("Print run") == "70"
  expect verdict(tab)
    == "No. Another 5 copies would cost £1.50. About 1 should sell, bringing in £1.35."
}

test "a run that's too long is told what a shorter one would save" {
  expect verdict(open_with_run(200))
    == "No. Another 5 copies would cost £1.50. Hardly any would sell, bringing in £0.00. A shorter run would save about £36.29. Make it 70"
}

test "the longest run has no longer one" {
  expect verdict(open_with_run(9_999)).starts_with("No. The longest run is 9,999. A shorter run")
}

test "the chart has each nearby run's gain, and choosing one divides it" {
  tab = open_with_run(70)
  expect tab.texts(css(".gains .copies")) == ["50", "55", "60", "65", "70", "75", "80", "85", "90"]
  expect tab.texts(css(".gains .gain"))[..7]
    == ["−£8.27", "−£5.08", "−£2.47", "−£0.75", "Now", "−£0.15", "−£0.91"]
  tab.click("60 −£2.47")
  expect bundles(tab) == ["10", "17", "8"]
  expect tab.texts(css(".gains .best .copies")) == ["70"]
}

test "a gain rises from the chart's line, and a loss hangs from it, to one scale" {
  columns = open_with_run(60).bounding_boxes(css(".gains .column"))
  (loss, gain) = (columns[3], columns[6])  // These are −£2.61 for 55, and +£2.47 for 70.
  expect (gain.y + gain.height).is_near(loss.y, 1.0)
  expect (gain.height / loss.height).is_near(2.47 / 2.61, 0.1)
}

test "no run is offered that would break a promise" {
  expect open_with_run(40).texts(css(".gains .copies"))[..2] == ["35", "40"]
}
