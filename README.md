# Getting Ready for Several Appointments

Someone who is booked for three hospital tests gets three leaflets, and one may say to drink a litre
of water while another says to take nothing. This page merges them into one timeline, and spots
instructions that can't all be followed.

Tick your appointments and say when they are. Answer whichever questions matter about your sleep,
your journey, your rides and who will stay with you. You get either **a plan** to print or add to a
calendar, or **a question for the booking desk** with up to three orders that would work. The first
screen has three examples to try. If the leaflet that you were sent differs from ours, copy it in. For a
shorter plan, look at just one appointment.

**The ten leaflets are made-up samples. No clinician has checked them, and this isn't medical
advice.** There's no server, and what you enter stays in your browser. The page is written in Stet,
whose pages are experimental, and it has only been tried in Chromium.

    stet run --watch                   # serves it at http://127.0.0.1:8080
    stet prove --thorough              # proves the claims
    stet test --thorough --scripts     # runs the tests, some of them in Chromium
    stet release                       # writes the site to site/dist

## Looking at one appointment

In a plan for two or more, "Just this one" narrows the plan to one appointment. A referral has no such button.

- It's a part of your whole plan, with the same times. It runs from the start of that appointment's
  preparation until its last instruction ends, with getting there and home if the whole plan has those.
- Every restriction, drink and meal in that time is kept, whichever leaflet it's from. One that began
  earlier comes first, under "Already", and a restriction keeps its real start and end.
- Another appointment's check-in is only kept if the whole plan has both between one "Leave home" and its "Go home".
- A day that has more in your whole plan says so and names the appointment, in place of its chart. Every such
  day from the plan's first to its last is shown, even one with no rows. A trip that's left out counts from
  leaving home until you're back, and each appointment on it is named.
- The medicines are that appointment's, and the ones for diabetes if another leaflet's fast is shown. That
  leaflet's other medicines aren't listed.
- The printout and the calendar file have just what's shown, and the printout ends with only the copies
  that it quotes. "Right now", which isn't printed, still follows your whole plan.
- "Show everything", a reload or leaving the screen brings back the whole plan. So does unticking that
  appointment, or all the others, in another tab.

## Unticking an appointment

Unticking a test drops its date, its time, your copy, its rides and who will stay. Ticking it again brings all of
that back, at the end of the list, and the notice of its removal goes. What was dropped isn't saved, so this works
in that tab, until you reload or start again there. It's also forgotten if the test is ticked in another tab.
Nothing passes between an example and your own answers this way. This is tested, and not proved.

## Using your own leaflet

"My leaflet is different", beside a ticked appointment, lets you copy in the leaflet that you were sent.

- You can retime, remove and add lines, up to 12 besides the visit, and set the test's length (5 minutes
  to 8 hours) and the check-in (up to 2 hours before). Each end of a line is up to 7 days before the
  test starts or after it ends, in whole minutes.
- **A line can't have a clock time.** For "from midnight", you count the hours yourself. The copy keeps
  those hours, so count them again if the appointment moves to another time of day.
- Lines are chosen, never typed: any sample's restriction, the light meal, or 50 ml to 2 litres of water.
  The two litres of bowel preparation and the two limits on travel can only be retimed, and a limit on
  travel begins as the test ends. "Drink plenty of water" can be retimed or removed, but not added.
- Saving is refused if the second litre begins before the first ends. A copy that was already saved that way
  still opens and is followed as it is, but has to be mended before it can be saved again.
- A copy has a **gap** where it restricts food, or drink, and then leaves that free for any minute before its
  test starts. **The page can't tell a slip from a real gap,** so the copy is saved and followed exactly, with
  warnings. The form lists each gap above "Save my leaflet". Each "You can eat as usual" or "You can drink as
  usual" in a gap of its kind, whichever leaflet it's from, names the copy, says when the gap ends, and tells you to
  check your leaflet or ask the department first. So does "Right now", unless another leaflet restricts that then.
  The calendar file has no all clears, and no word of a gap.
- The waits between tests and the medicines to ask about stay the sample's, and are labelled so. But a copy
  of the pelvic, bone or eye leaflet that has "No food" or "Nothing to drink" adds "insulin or tablets for
  diabetes", and the page says that this is because your copy has a fast.
- Nothing counts until "Save my leaflet", not even Enter. A blank box is refused, and isn't taken for 0.
- Your copy then replaces the sample's lines everywhere, and is called "your copy" ("my copy" to the
  desk). A printed plan or referral ends with each copy in full.
- A copy that clashes with itself or its own test is saved and referred. You're told to check it, and no
  order is offered, even for another problem. No other referral invites you to change a leaflet.
- A copy survives a reload, a new date or time, and taking an order. "Use the sample again", unticking
  the test and starting again each drop it, with Undo. Ticking a test that you unticked brings it back too.
  Examples open with the samples.

## The rules that it keeps

Below, a leaflet is your copy if you've saved one, and otherwise the sample. The proofs hold for every
copy that can be saved. They end at the list of events behind a plan, so **all that's drawn, printed or
downloaded is only tested**, with its words and clock times. The other gaps that the rules share are under
"Where the proofs stop".

**Once you've saved a copy, its test follows the copy and never the sample.**
It's proved that the rules use the copy that's saved for each appointment, with the visit, each of the copy's
lines and no other, and that a suggested order keeps each copy. These are only tested: reading the form's
boxes or refusing them, what each choice and each "before" or "after" means, keeping and dropping a copy,
and that a copy which clashes with itself gets no order.

**No copy drops a litre of bowel preparation or a limit on travel, or adds one.**
That's checked whenever a copy is saved or read back, and it's proved that one which passes has each
litre and limit that its test needs, and no other. If saved answers fail the check, the page opens empty.
Nothing checks that their times are sensible, so a litre can be saved for after the test.

**The form never saves a second litre that begins before the first ends.**
That's checked on every save, and it's proved that a copy which passes has its litres in that order. That
the form accepts every copy whose litres are in order is only tested.

**No all clear in a gap of your copy comes without a warning.**
It's proved that the rules find a gap at just the minutes that are in one, in each booked leaflet, and when it
ends. It's proved too that a leaflet's list of gaps has just those minutes. These are only tested: that each all
clear is drawn with its warnings, that the form and "Right now" show theirs, and that no sample has a gap.

**The plan for one appointment has every line of its leaflet, and never loosens another's.**
These are proved:

- It has each line of that leaflet, even one that's overruled, and its trip there and home if the whole
  plan has journeys. It runs just long enough to hold those.
- While it runs, it rules out just what all your leaflets do, and has each drink and meal that's due from
  any of them.
- Each of its events is one of the whole plan's, so it gives no all clear that the whole plan doesn't.
- It has no other trip, and no restriction, drink or meal that lies wholly outside its time.

So it isn't enough for another appointment that it mentions. It may have one litre of a bowel preparation
and not the other. Which medicines are shown, and that the plan keeps its all clears, are only tested.

**The plan for one appointment never leaves out a trip on its days without saying so.**
A day warns that your whole plan has more just when a restriction, a drink, a meal, a check-in or any minute of
a trip is left out of it. The check for that is proved, and so is that it names each appointment on such a trip.
These are only tested: which other appointments it names, and that each such day is shown. The calendar file has
no such warning.

**Looking at one appointment never changes your answers, or your whole plan.**
It's proved that "Just this one" and "Show everything" neither change an answer nor use the browser's storage,
and that with no appointment chosen the list of events is the whole plan's.

**Every instruction names its leaflet and keeps its exact interval.**
It's proved that each instruction is a line of a booked leaflet, at exactly that line's distance from
its appointment, and that the list of events leaves none out, even one that's overruled. It's also proved
that every minute of a restriction is asked for by a leaflet that it names. The calendar file leaves out
overruled lines, and the way home.

**Overlapping restrictions resolve to the stricter.**
It's proved that a stricter limit rules out all that a looser one does and something more. It's proved that
at every minute the plan holds the strictest limit that any leaflet sets on each topic, such as food or drink,
and rules out nothing more than the leaflets do. Its events are proved to be in order of time, and never to give
an all clear while a leaflet still restricts that topic. These are only tested: that a limit's words say what
it rules out, and the order of events that share a minute.

**A requirement that clashes with a restriction is always referred to staff.**
It's proved that the rules refer you if any of these is so, for even one minute, and never otherwise:

- One leaflet requires what another forbids.
- Two appointments overlap, or a test comes too soon after one that spoils it.
- A drink or a meal is due during a test.
- You can't get up, and a drink, a meal, an appointment or the way to it falls in your sleep.
- You'd be on a journey, or waiting between two appointments, while you must stay at home.
- You'd be driving or alone, on the way there or the way home, when a leaflet forbids it.
- You've said that no adult will stay with you after sedation.

It's proved that you otherwise get a plan, once you've answered each question that's asked. You're asked
how you'll travel wherever you mustn't drive, and those rides are proved to be allowed at every minute of
the plan's journeys. These are only tested: which problems a referral lists, and that a saved answer which
isn't asked for again couldn't have mattered.

Where a referral says that you can untick some appointments, it's proved that every timed line of their
leaflets has ended. A wait after one, such as the week after barium, may still be running, and isn't checked
once you untick it. When the page says this, and that unticking them leaves no problem, are only tested.

**No plan rests on a journey and sleeping hours that you were never asked about, even where they only matter together.**
Both matter wherever, with a journey of three hours, the way there or the appointment would fall in the sleeping
hours that the page has for you, or between 8:00 pm and 9:00 am. These are proved:

- Wherever that's so, you get no plan until you've confirmed both, even if you can get up, and every appointment
  comes between a "Leave home" and its "Go home".
- Until you've confirmed your journey, a plan has no time to leave home, and could be followed with any
  journey of up to three hours.
- Until you've confirmed your sleep, a plan has no drink or meal in those hours either.

If you sleep by day the page may not ask, so say so under "About you". These are only tested: that a fast which
begins in those hours raises the question on sleep too, that neither question is asked needlessly, what counts as
confirming, and that "Leave home" in your sleeping hours says to set an alarm.

**A referral never gives a journey that you haven't confirmed as your answer.**
It still comes at once. But while your journey matters and you haven't confirmed it, the referral says which journey
it has assumed, above the question for the desk and in print. It tells you to confirm that before you ring, and links
to the question. Each problem, and each reason for the desk, that rests on that journey calls it assumed. This is
tested, and not proved.

**You get no plan for a test with sedation unless you've said that an adult will stay with you.**
It's proved that such a plan needs a saved "Yes". These are only tested: that it was a "Yes" to the right
hours, that you're asked again when the date changes or the hours end later, and that it otherwise stands.

**A suggested order would work, or else says what it leaves unsettled.**
Each one is checked, before it's offered, by the rules that judge your own appointments. It's proved that
one which passes:

- has no clash, overlap or spoiled test, no drink or meal during a test, and nothing that you can't get up for;
- has the same tests, and moves none that has begun or whose bowel preparation has come due;
- leaves a day, from when it was worked out, before a moved test or its preparation begins.

The check of whether it also settles your journey, your rides and who stays with you is proved too. These are
only tested: that its heading follows that check, that each ride or stay it needs is named, that the search
finds an order and moves few, and that the times you read are the ones that get saved. An order is
judged by your answers so far, and its new times may raise a question about your sleep or your journey.

**The page never advises changing a medicine.**
This is tested, and not proved. site/wording.txt lists every string with words in it in the page's Stet
source, on any screen or in the calendar file. It also lists every line of index.html, and every piece
of a style sheet that could show words. A test fails on any that isn't listed. So no words can be added
or changed unnoticed, but **whoever adds a line to that list has to judge it**. The list doesn't cover
what's inside a picture, or the words of Stet's own look and widgets. A copy holds only choices and numbers,
so it can't bring in words of its own.

A leaflet lists the medicines to ask about apart from its timed lines. It's proved that this list is its
sample's, with the medicines for diabetes added just when it has "No food" or "Nothing to drink". Tests check
that only two places show the list, and that both only say to ask staff. Bowel preparation is given just as
its leaflet has it, and is never moved or dropped to suit another.

### Where the proofs stop

- They take the samples, and the tables of what forbids or spoils what, as they find them. Tests
  repeat each sample's words and times, and both tables. Nothing can check that a copy matches the
  leaflet that you were sent.
- It's proved that the rules get every ticked appointment or none, and get your answers on your journey,
  your rides, getting up and who will stay as they're saved, except that a "Yes" to staying may have lapsed.
  Turning your dates, times and sleeping hours into minutes is only tested, as across a change of the clocks.
  So is saving what you enter.
- One test reads the timeline back for generated appointments, and another for generated copies, and each
  compares it with a plain model. That's the main check that what you read is what was proved.
- They say nothing of a call that panics or never ends.

## Where the brief was silent

- Each kind of test can be booked once, and all are taken to be at one hospital, in the device's time zone.
- There's no plan until every ticked appointment has a date and a time, within two years of today.
  One in the past is allowed, since last week's barium can spoil tomorrow's scan. One in another
  year is named with its year.
- A task that only partly overlaps a restriction or another test is referred too, and isn't squeezed
  into what's left. That includes the three hours of drinking after a CT scan or a barium meal. A
  drink in the waiting room, after checking in, is allowed.
- "Clear fluids only" rules out caffeine, and the limit after sedation rules out cycling, so that
  each covers the looser limit that it's shown in place of.
- Fasts that join get a plan however long they are, since a limit needs a clinician. One that's longer
  than any of its leaflets asks has the same warning in the plan, in its calendar entry, and beside any
  suggested order that has it.
- The calendar file has an entry with an alarm for each "Leave home" row of the plan, at that time and
  in those words.
- A past problem is still referred. An appointment is over once every line of its leaflet has ended, and
  until then it's still to come. If all your problems involve only appointments that are over, and another
  is still to come, the page names the ones in those problems and says that you can untick them to plan
  the rest.
- Getting home after your bedtime isn't referred, even if you can't get up.
- Suggested times are on weekday half hours from 8:00 to 16:30, up to six weeks after one of your
  appointments, and leave a day's notice before their preparation. The page can't know which are free.
  They stay as they are while their screen is open, with a warning once they're out of date. Opening
  it again works them out afresh. With all ten tests, and most of them restricted for a week each way,
  the search can take several seconds.
- If no move can help, as with having nobody to take you home or to stay, the desk is asked without an
  order. Going without sedation is never suggested.
- You're taken to go home between two appointments if you'd have an hour there. If not, you
  aren't asked how you'll get to the second, though the ride home is still checked after each. You aren't
  sent home for less, so a copy that wants you at home then is referred.
- "About you" always lets you give your sleeping hours. It only needs them if something falls between
  8:00 pm and 9:00 am, or in the hours that you last gave, counting a journey there of three hours.
- Pressing "Check my appointments" confirms your sleep and your journey, if they matter then, and
  changing one doesn't. That lasts until you start again. A referral doesn't wait for it, an example
  opens with both confirmed, and answers that an older page saved open with neither.
- A ride, there or home, or an adult to stay, is asked about again when its appointment's date changes.
  So is the adult whenever the hours come to end later than the ones that you said yes to, by a new time
  or by your copy. If they go back to ending no later, your "Yes" stands. One that an older page saved is
  taken to be for the sample's hours, at the time that was saved with it.
- In what to say to the desk, every paragraph with a question is bold.

## The code

| In site/src | |
|-|-|
| rules/ | The rules and their claims, with no vars or views. leaflets.stet has what a leaflet can say and the samples, gaps.stet finds a copy's gaps, excerpt.stet cuts out the plan for one appointment, and safety.stet says what "safe" means apart from the code that decides it |
| answers.stet, patient.stet | What's saved, and the page's state |
| draft.stet | A copy while it's being filled in, and why it may be refused |
| calendar.stet, words.stet, desk.stet, explanations.stet, reminders.stet | Local time, and all that's put into words |
| app.stet, views/ | The three screens, and the form for a copy |

It uses Stet's look, icons, dialog, tabs, toasts and tooltips. It leaves out extra/data_table, since
the timeline is a list that must stay in order of time, and extra/sortable, since an order comes from
times and can't be dragged. The ten tests are all in sight, and a line is one of ten choices, so they need
no combobox, and Undo is one
step on a toast, so it needs no extra/undo.
