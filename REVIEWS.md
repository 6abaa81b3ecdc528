# Reviews

The bugs below have since been fixed, and the owner has settled the questions. README.md says what holds today.

## 9 January 2027, at f52bb83

### What I tried

- **2,500 random small projects,** with every kind of decision, each run to its end. I checked the test for publishing, one answer to a person, the recall preview, an exact replay from the save, and that a newcomer restarts a stuck project. All held.
- **The built page in Chromium, on four cores:** the largest figures, odd text in the form, searches by variant, double clicks, dragging a slider during a forecast, starting over, two tabs, promoting an unreliable reader and promoting everyone. The gauges' labels didn't overlap for about 90 deadlines, at nine widths from 320 to 1,000 pixels.

### Bugs, worst first

**1. After starting over, the gauges give the last run's result as the new forecast, with no warning.**

- *Input:* Plan 70 pages of births and 70 of marriages, with 22 readers, 1 expert and a deadline of 31 January 2030. Decide nothing, and let it reach its end on 1 December 2029. Press "Try this parish again", and then "Start over".
- *Right:* "Not in sight" and "3 of 11 rehearsals finish". By rule 2, there's no date or rate with five or fewer, and a date is never shown without its warning. Until that's worked out, the gauges should show that they're waiting, as they do on a reload or after a decision.
- *Seen:* For 17 seconds, beside "1 February" and "0 of 1,680 entries published", they say "1 December 2029", "61 days before the deadline" and "4.1% at the finish". Nothing is dimmed, and there are no odds. Then they change to the right answer. With 70 and 65 pages, "12 October 2029" stands for 19 seconds in place of "7 January 2030" and "9 of 11 rehearsals finish".

**2. Plans takes minutes for a large parish that's short of experts.**

- *Input:* Plan 80 and 80 pages, with 22 readers and 1 expert, and open Plans on 1 February.
- *Right:* An answer in seconds. These figures are allowed, and such a parish is the one that needs Plans most. The first parish takes 5 seconds, and these books with 8 readers and 2 experts take 23.
- *Seen:* The gauges take about 20 seconds. Plans then takes another 2½ minutes to fill its rows (143 and 149 seconds in two runs), and only then says whether any row is enough. A look at Volunteers and back starts the wait again, though nothing has changed. Others, for the same books:

| Readers | Experts | Spelling variants | The gauges | Plans |
|-|-|-|-|-|
| 12 | 1 | allowed | 7 s | 60 s |
| 22 | 0 | allowed | 1 s | 99 s |
| 22 | 2 | off | 34 s | 254 s |

**3. The evidence on the volunteers has no labels on phones, tablets and some laptops.**

- *Input:* On a first visit, open Volunteers in a window that's 1,152 pixels wide. It's the same from about 1,090 to 1,190 pixels, and at any width under about 860.
- *Right:* Each figure says what it is, as in the cards of newcomers and of an entry's answers. A recall or a promotion is final, and is chosen from these figures.
- *Seen:* The headings are gone, and Cecilia Holm's card reads "36", "0", "3 of 3", "9 of 36". Nothing says which is read, dropped, tests missed or overruled, so "3 of 3" could as well be three tests passed.

### For the owner to decide

README.md names or allows each of these, but they could hurt a user.

- **Is the limit on two tabs still acceptable?** It's met more often than "a few milliseconds" suggests. With one tab running on Fast, I confirmed a recall in another at a random moment, and 5 of 60 were lost. The page said "Joakim Dahl is recalled. 47 entries reopened.", but the clock ran on, and he wasn't recalled in either tab or in the save. On Slow, none of 30 was lost.
- **Should Plans name a doubtful expert?** Promote Cecilia Holm on 1 March, and the forecast goes from 3.6% wrong to 8.7%. Plans then says only "Joakim Dahl is doubtful, and a recall might help", though the tab says "2 doubtful".
- **Should rulings count in the evidence?** A ruling is never counted against its author, so a poor reader who is promoted early isn't doubted unless tests are planted. With 10 pages of births, 3 readers and no experts, promote Cecilia Holm on 1 February. She ends with "None yet" twice, while the two careful readers show as overruled 7 and 6 times. The Journal takes her side too. In the first parish, with "A third reader", 20% spot checks and Cecilia promoted on 1 March, it says 21 times that she "corrected" an entry, and 20 of those were right until then.
- **May someone rule on a line that they read but never handed in?** On 1 March, Bengt Åkesson has read 4 of the 12 lines of Births 1837. Promote him and run, and he rules on line 4. His reading never reached the index, so he isn't settling it, but he has seen the line.

## 9 January 2027, a second look, at c91b73d

The code hasn't changed since the review above, so its bugs and questions still stand. I looked elsewhere.

### What I tried

- **What the experts do each day,** against what the panel, Volunteers and the Journal say that they do. The bug below came from that.
- **Forecasts against what then happens,** in 100 parishes. The real finish was within the forecast's spread in 83, as it should be with eleven rehearsals.
- **The built page in Chromium:** the form in four languages and two time zones, one dialog over another, the keyboard, blocked storage, the site going away after it has loaded, and a slider dragged while another tab follows. Also the Index's search and pages while entries come and go, a real download, a phone both ways up, Plans in dark mode, and 1,680 entries run to the end on Fast. I found nothing wrong in these.

### The bug

**With "Read pages when idle" on, experts take new pages while disputes are waiting for them.**

- *Input:* On a first visit, turn on "Read pages when idle", make Elsa Sjögren an expert, and step a day at a time.
- *Right:* She takes no new page while there's a dispute that she may settle. The switch says "when idle", under "The experts' spare time", and README.md calls it spare time too.
- *Seen:* She takes Births 1839 on 4 March, with 17 entries "For an expert". She takes Marriages 1818 on 31 March with 65, and Marriages 1828 on 14 April with 90. She abandons the first and the last, and each time makes no ruling for three weeks, while the queue grows to 99. It happens with eight of the twelve readers, if they're the one promoted. It also happens without a promotion, though less: adopt plan D on 1 March, and Ulla Cederlund takes Marriages 1822 on 9 April, with 2 waiting for her.
- *Mind:* The ticket says that every saved project must replay exactly, and those with this switch on may have such days in them.

### For the owner to decide

- **Should a busy expert be shown as silent, and as dropping pages?** Plan a project with the form's own figures, turn on "Read pages when idle" on 1 February, and step to 6 March. Margit Tegnér rules on two entries that day, and her row says "Births 1818, silent for 20 days". The next day it's taken back "after 21 silent days", her 7 finished lines are lost, and it counts as dropped. She never abandoned it, but made 10 rulings in that time. All three experts lose a page this way by 8 March, and at least one did in each of 40 parishes. README.md guards only a lone expert against this.
- **Should a recall's preview say that published entries will change?** Adopt plan G on 1 March, run to the end, and recall Margit Tegnér. The dialog says that 35 entries "Stay published on others' work". But 17 of them go back to the readings that she had corrected, so the farm in Births 1822, line 4, turns from Näsby to Norrby. The wrong entries go from 23 to 38. That follows the rules, but nothing says so before a step that's final.
- **Should Plans give the odds of meeting the goals?** "11 of 11 rehearsals finish", under "Odds" and beside "Fewest that meet both goals", reads as a sure thing. It only means that they finish within three years. In 100 parishes I recalled the doubtful on 1 March, and Plans marked a row in 87. With that row's newcomers taken on, 31 of them missed a goal, and 26 were late for Midsummer.
- **Should there be a way back to an earlier parish?** On an untouched project, "New books and volunteers" asks nothing, and no control brings the last parish back. So one stray click loses the first parish, which the ticket's cases start from, until the site's data is cleared.
