import test_tabs { css }
import ../testing/page_steps { open_day }
import ./paste

test "the page gives the cautions in one order, with those about the list's ends last"
    with test_tabs {
  orders = """
    Time, Description, Customer since
    9:23, Mop - Blue, 2020-03-04
    soon, Mop
    9:25, Lamp
    9:30, Quilt
    """
  tab = open_day("9:00, Mop, banter\n9:20, Quilt, demo\n9:40, end", orders)
  tab.click("Leave out 1 line")
  expect tab.texts(css(".cautions p")) == [
    "The chart leaves out 1 line of your orders, starting at line 3.",
    "These kinds of moment count as talk: “banter”.",
    "1 order can only be background, as the product is never on air: “Lamp”.",
    "Each order's product is taken from column 2, so check that it's there.",
    "The dates in column 3 aren't used. If they're the orders' own, head it Date.",
    "1 order is for a variant, and counts as its product: “Mop - Blue”.",
    "The first order is at 09:23, after some moments' callers would have ordered. "
      + "Their airtime isn't all counted, so try an earlier export.",
    "The last order is at 09:30, before some moments' callers had time to order. "
      + "Their airtime isn't all counted, so try a longer export.",
  ]
}

// Those cautions depend on the lag, and so are the page's.
test "reading the orders raises no doubt about where they begin or stop" {
  long_show = "9:00,Mop,demo\n9:10,break\n11:00,Mop,demo\n11:10,end"
  expect paste.parse(long_show, "9:05\n11:05").cautions.is_empty()
  expect paste.parse(long_show, "9:05").cautions.is_empty()
  expect paste.parse(long_show, "11:05").cautions.is_empty()
}

test "guesses are pointed out" {
  expect paste.parse("9:00,Mop,Q&A\n9:10,end", "2027-01-08T09:05:00Z").cautions == [
    "These kinds of moment count as talk: “Q&A”.",
    "Time zones are ignored, so check that both lists use the same clock.",
  ]
}
