# Getting Ready for Several Appointments

Someone who is booked for three hospital tests gets three leaflets, and one may say to drink a litre of water
while another says to take nothing. This page merges them into one timeline, and spots instructions that can't
all be followed.

You say which appointments you have and when, and answer the few questions that matter to them. You then get
either **a plan** to print or add to a calendar, or **a referral**, which is a question for the booking desk
with up to three orders that would work.

**The ten leaflets are made-up samples. No clinician has checked them, and this isn't medical advice.**
There's no server, and what you enter stays in your browser. The page is written in Stet, whose pages are
experimental, and it has only been tried in Chromium.

## Running it

    stet run --watch                   # serves it at http://127.0.0.1:8080
    stet prove --thorough              # proves the claims
    stet test --thorough --scripts     # runs the tests, some of them in Chromium
    stet release                       # writes the site to site/dist

## An example

Open the page. If you've used it before, press "Start again".

1. Tick "Abdominal ultrasound" and "Pelvic ultrasound". Date both for the first Wednesday that's at least a
   week away. Put the abdominal one at 10:00 am and the pelvic one at 11:00 am, and press "Continue".
2. Leave your sleep and your journey as they are, and press "Check my appointments".
3. The page says "Ring the booking desk first", because "One leaflet says to drink, and another says not to".
   What to say to the desk ends like this, with your date in place of the dots:

   > Could you move my abdominal ultrasound to 9:00 am on Wednesday …? The order would be abdominal ultrasound,
   > then pelvic ultrasound. If not, what should I do?

4. Press "The desk agreed to these times". You now get "Your plan", with these rows for that Wednesday.

| Time | What it says |
|-|-|
| 3:00 am | No food until 9:30 am |
| | Clear fluids only (no caffeine) until 7:00 am, then nothing to drink |
| 7:00 am | Nothing to drink until 9:30 am |
| 8:20 am | Leave home for a journey of 30 minutes |
| 8:50 am | Check in for your abdominal ultrasound |
| 9:30 am | You can eat as usual |
| | You can drink as usual |
| | Drink 1 litre of water by 10:00 am |
| 10:00 am | Keep your bladder full until 11:30 am |
| 10:50 am | Check in for your pelvic ultrasound |
| 11:30 am | You can use the toilet |
| | Go home and be back by about 12 noon |

The first screen has three more examples to try.

## What is proved, and what is only tested

What's *proved* holds for all appointments, and for every copy of a leaflet that can be saved. What's *tested*
has only been tried on examples. In short, it's proved that you're referred just when the instructions can't
all be followed, and that a plan keeps every instruction at its exact interval and holds the stricter of two
restrictions. Each rule below says which of its parts are proved, and the rest of it is only tested. All the
proofs stop at these places:

- They end at the list of events behind a plan, so **all that's drawn, printed or downloaded is only tested**,
  with its words and clock times. The main check is that tests compare the timeline with a plain model, for
  generated appointments and copies.
- They take the samples, and the tables of what forbids or spoils what, as they find them. Tests repeat each
  sample's words and times, and both tables. Nothing can check that a copy matches the leaflet that you were
  sent.
- They begin at your saved answers. It's proved that the rules get every ticked appointment or none, and get
  your answers on your journey, your rides, getting up and who will stay as they're saved, except that a "Yes"
  to staying may have lapsed. Saving what you enter is only tested. So is turning your dates, times and
  sleeping hours into minutes, as across a change of the clocks.
- They say nothing of a call that panics or never ends.

## The rules

Below, a leaflet is your copy if you've saved one, and otherwise the sample.

### Your appointments

Each kind of test can be booked once, and all are taken to be at one hospital, in the device's time zone.
There's no plan until every ticked appointment has a date and a time, within two years of today. One in the
past is allowed, since last week's barium can spoil tomorrow's scan. One in another year is named with its
year.

Unticking a test drops its date, its time, your copy, its rides and who will stay. Ticking it again brings all
of that back, at the end of the list, and the notice of its removal goes. What was dropped isn't saved, so
this works in that tab, until you reload or start again there. It's also forgotten if the test is ticked in
another tab. Nothing passes between an example and your own answers this way.

### The plan

**Every instruction names its leaflet and keeps its exact interval.** It's proved that each instruction is a
line of a booked leaflet, at exactly that line's distance from its appointment, and that the list of events
leaves none out, even one that's overruled. It's also proved that every minute of a restriction is asked for
by a leaflet that it names.

**Overlapping restrictions resolve to the stricter.** These are proved:

- A stricter limit rules out all that a looser one does, and more. That's why "Clear fluids only" rules out
  caffeine, and the limit after sedation rules out cycling.
- At every minute the plan holds the strictest limit that any leaflet sets on each topic, such as food or
  drink, and rules out no more than the leaflets do.
- Its events are in order of time, and give no all clear while a leaflet still restricts that topic.

The order of one minute's events is only tested, and so is that a limit's words say what it rules out.

A fast is "No food" or "Nothing to drink". Fasts that join get a plan however long they are, since a limit
needs a clinician. One that's longer than any of its leaflets asks has the same warning in the plan, in its
calendar entry, and beside any suggested order that has it.

The calendar file has an entry with an alarm for each "Leave home" row of the plan, at that time and in those
words. It leaves out overruled lines, the way home, the all clears, and the warnings of a gap or of more in
your whole plan.

### When you're referred

**A requirement that clashes with a restriction is always referred to staff.** It's proved that the rules
refer you if any of these is so, for even one minute, and never otherwise:

- One leaflet requires what another forbids.
- Two appointments overlap, or a test comes too soon after one that spoils it.
- A drink or a meal is due during a test. One in the waiting room, after checking in, is allowed.
- You can't get up, and a drink, a meal, an appointment or the way to it falls in your sleep. Getting home
  after your bedtime is allowed.
- You'd be on a journey, or waiting between two appointments, while you must stay at home.
- You'd be driving or alone, on the way there or the way home, when a leaflet forbids it.
- You've said that no adult will stay with you after sedation.

So a task that only partly overlaps a restriction or another test isn't squeezed into what's left, and that
includes the three hours of drinking after a CT scan or a barium meal. It's proved that you otherwise get a
plan, once you've answered each question that's asked. It's only tested which problems a referral lists, and
that a saved answer which isn't asked for again couldn't have mattered. In what to say to the desk, every
paragraph with a question is bold.

**A past problem is still referred.** An appointment is over once every line of its leaflet has ended. If all
your problems involve only appointments that are over, and another isn't over, the page names the ones in
those problems and says that you can untick them to plan the rest. It's proved that those are over, and only
tested that unticking them leaves no problem. A wait after one, such as the week after barium, may still be
running, and isn't checked once you untick it.

### Suggested orders

**A suggested order would work, or else says what it leaves unsettled.** Each is checked, before it's offered,
by the rules that judge your own appointments. These are proved of one that passes:

- It has no clash, overlap or spoiled test, no drink or meal during a test, and nothing that you can't get up
  for.
- It has the same tests with the same copies, and moves none that has begun or whose bowel preparation has
  come due.
- It leaves a day, from when it was worked out, before a moved test or its preparation begins.

The check of whether it also settles your journey, your rides and who stays with you is proved too. It's only
tested that its heading follows that check, that each ride or stay it needs is named, that the search finds an
order and moves few, and that the times you read are the ones that get saved. An order is judged by your
answers so far, and its new times may raise a question about your sleep or your journey.

Suggested times are on weekday half hours from 8:00 to 16:30, up to six weeks after one of your appointments.
The page can't know which are free. They stay fixed while their screen is open, with a warning once they're
out of date, and reopening it works them out afresh. With all ten tests, and most of them restricted for a
week each way, the search can take several seconds. If no move can help, as with having nobody to take you
home or to stay, the desk is asked without an order. Going without sedation is never suggested.

### Your sleep and your journey

**No plan rests on a journey and sleeping hours that you were never asked about, even where they only matter
together.** Here the night is both the sleeping hours that the page has for you, and 8:00 pm to 9:00 am. These
are proved:

- If a journey of three hours would put the way there or an appointment in the night, you get no plan until
  you've confirmed your sleep and your journey, even if you can get up. Every appointment then comes between a
  "Leave home" and its "Go home".
- Until you've confirmed your journey, a plan has no time to leave home, and could be followed with any
  journey of up to three hours.
- Until you've confirmed your sleep, a plan has no drink or meal in the night.

A limit on food or drink that begins in the night raises the question on sleep too. Nothing else does, and
your journey isn't asked about needlessly. If you sleep by day the page may not ask, so "About you" always
lets you give your hours. A "Leave home" in your sleeping hours says to set an alarm.

Pressing "Check my appointments" confirms your sleep and your journey, if they matter then, and changing one
doesn't. That lasts until you start again. An example opens with both confirmed, and answers that an older
page saved open with neither.

**A referral never gives a journey that you haven't confirmed as your answer.** It doesn't wait for you to
confirm anything. But while an unconfirmed journey matters, it says which journey it has assumed, above the
question for the desk and in print. It tells you to confirm that before you ring, and links to the question.
Each problem or reason for the desk that rests on that journey calls it assumed. None of this is proved.

### Your rides

You're asked how you'll travel wherever you mustn't drive, and it's proved that those rides are allowed at
every minute of the plan's journeys. A ride, there or home, is asked about again when its appointment's date
changes.

You're taken to go home between two appointments if you'd have an hour there. If not, you aren't asked how
you'll get to the second, though the ride home is still checked after each. You aren't sent home for less, so
a copy that wants you at home then is referred.

### Who will stay

**You get no plan for a test with sedation unless you've said that an adult will stay with you.** It's proved
that such a plan needs a saved "Yes". It's only tested that this was a "Yes" to the right hours. You're asked
again when the appointment's date changes, and whenever the hours come to end later than the ones that you
said yes to, by a new time or by your copy. Your answer otherwise stands, and so does a "Yes" whose hours go
back to ending no later. A "Yes" that an older page saved is taken to be for the sample's hours, at the time
that was saved with it.

### Medicines

**The page never advises changing a medicine.** This is only tested. site/wording.txt lists every string with
words in the page's Stet source, every line of index.html, and every piece of a style sheet that could show
words. A test fails on any that isn't listed. So no words can be added or changed unnoticed, but **whoever
adds a line to that list has to judge it**. The list doesn't cover what's inside a picture, or the words of
Stet's own look and widgets. A copy holds only choices and numbers, so it can't bring in words of its own.

A leaflet lists the medicines to ask about apart from its timed lines. It's proved that this list is its
sample's, with "insulin or tablets for diabetes" added just when it has a fast. Only the pelvic, bone and eye
samples lack those, and there the page says that it's because your copy has a fast. Tests check that only two
places show the list, and that both only say to ask staff. Bowel preparation is given just as its leaflet has
it, and is never moved or dropped to suit another.

### Using your own leaflet

"My leaflet is different", beside a ticked appointment, lets you copy in the leaflet that you were sent.

- You can retime, remove and add lines, up to 12 besides the visit, and set the test's length (5 minutes to 8
  hours) and the check-in (up to 2 hours before). Each end of a line is up to 7 days before the test starts or
  after it ends, in whole minutes.
- **A line can't have a clock time.** For "from midnight", you count the hours yourself. The copy keeps those
  hours, so count them again if the appointment moves to another time of day.
- Lines are chosen, and never typed. You can add the light meal, 50 ml to 2 litres of water, or any sample's
  restriction that isn't on travel. "Drink plenty of water" can be retimed or removed, but not added.
- Nothing counts until you press "Save my leaflet", and Enter doesn't save. A blank box is refused, and isn't
  taken for 0.
- A copy survives a reload, a new date or time, and taking an order. "Use the sample again", unticking the
  test and starting again each drop it, with Undo. Examples open with the samples.
- A copy that clashes with itself or its own test is saved and referred. You're told to check it, and no order
  is offered, even for another problem. No other referral invites you to change a leaflet.

**Once you've saved a copy, its test follows the copy's lines and never the sample's.** It's proved that the
rules use each saved copy, with the visit, each of its lines and no other. Reading the form's boxes, and what
each choice and each "before" or "after" means, are only tested. The copy is called "your copy", or "my copy"
to the desk, and a printed plan or referral ends with each copy in full. The waits between tests and the
medicines to ask about stay the sample's, and are labelled so.

**The two litres of bowel preparation and the two limits on travel can only be retimed,** and a limit on
travel begins as the test ends. That's checked whenever a copy is saved or read back, and it's proved that one
which passes has each litre and limit that its test needs, and no other. If saved answers fail the check, the
page opens empty. Nothing checks that their times are sensible, so a litre can be saved for after the test.

**The form never saves a second litre that begins before the first ends.** That's checked on every save, and
it's proved that a copy which passes has them in order. It's only tested that every such copy passes. A copy
that was already saved the wrong way still opens and is followed as it is, but has to be mended before it can
be saved again.

**No all clear in a gap of your copy comes without a warning.** A copy has a gap where it restricts food, or
drink, and then leaves that free for any minute before its test starts. **The page can't tell a slip from a
real gap,** so the copy is saved and followed exactly. The form lists each gap above "Save my leaflet". Each
"You can eat as usual" or "You can drink as usual" in a gap of its kind, whichever leaflet it's from, names
the copy, says when the gap ends, and tells you to check your leaflet or ask the department first. So does
"Right now", unless another leaflet restricts that then. It's proved that the rules find and list just the
minutes that are in a gap, in each booked leaflet, and when each gap ends. It's only tested that the warnings
are drawn, and that no sample has a gap.

### Looking at one appointment

In a plan for two or more, "Just this one" narrows the plan to one appointment. A referral has no such button.
"Show everything", a reload or leaving the screen brings back the whole plan. So does unticking that
appointment, or all the others, in another tab. **Looking never changes your answers, or your whole plan.**
It's proved that the two buttons neither change an answer nor use the browser's storage, and that with no
appointment chosen the list of events is the whole plan's.

**The plan for one appointment has every line of its leaflet, and never loosens another's.** These are proved:

- It has each line of that leaflet, even one that's overruled, and its trip there and home if the whole plan
  has journeys. It runs just long enough to hold those.
- While it runs, it rules out just what all your leaflets do, and has each drink and meal that's due from any
  of them.
- Each of its events is one of the whole plan's, with the same times, so it gives no all clear that the whole
  plan doesn't.
- It has no other trip, and no restriction, drink or meal that lies wholly outside its time. It only has
  another appointment's check-in if the whole plan has both between one "Leave home" and its "Go home".

So it isn't enough for another appointment that it mentions, and may have one litre of a bowel preparation
without the other. A restriction, drink or meal that began earlier comes first, under "Already", and a
restriction keeps its real start and end. It's only tested that the all clears are kept, and which medicines
are shown. Those are that appointment's, and the ones for diabetes if another leaflet's fast is shown, but
none of that leaflet's others. The printout and the calendar file have just what's shown, and the printout
ends with only the copies that it quotes. "Right now", which isn't printed, still follows your whole plan.

**It never leaves out a trip on its days without saying so.** In place of its chart, a day warns that your
whole plan has more, and names the appointment, just when a restriction, a drink, a meal, a check-in or any
minute of a trip is left out of it. A trip counts from leaving home until you're back. Every such day from the
plan's first to its last is shown, even one with no rows. The check for what's left out is proved, and so is
that it names each appointment on such a trip. Which other appointments it names, and that each such day is
shown, are only tested.

## The code

| In site/src | What it has |
|-|-|
| rules/ | The rules and their claims, with no vars or views. leaflets.stet has what a leaflet can say and the samples, gaps.stet finds a copy's gaps, and excerpt.stet cuts out the plan for one appointment and chooses a plan's days. safety.stet says what "safe" means, apart from the code that decides it |
| answers.stet, stay.stet | What's saved, and how long an answer on who will stay stands |
| patient.stet, ticking.stet, undo.stet | The page's state, what unticking drops, and the changes that can be undone |
| examples.stet | The first screen's three examples |
| draft.stet | A copy while it's being filled in, and why it may be refused |
| calendar.stet, reminders.stet | Local time, and the calendar file |
| words.stet, leaflet_names.stet, rides.stet, warnings.stet | The words for times and intervals, for a leaflet, for a ride, and for a long fast or a gap |
| desk.stet, explanations.stet, side.stet | What a referral says to the desk, and the two sides of each of its problems |
| stated_journey.stet | Each sentence of a referral that rests on the journey, both confirmed and assumed |
| app.stet, steps.stet, views/ | The three screens, and the form for a copy |
| helpers.tests, rules/helpers.tests | What the tests share. Every other .tests file is beside what it tests |

The page uses Stet's look, icons, dialog, tabs, toasts and tooltips. It leaves out extra/data_table, since the
timeline is a list that must stay in order of time, and extra/sortable, since an order comes from times and
can't be dragged. The ten tests are all in sight, and a line is one of ten choices, so they need no combobox.
Undo is one step on a toast, so it needs no extra/undo.
