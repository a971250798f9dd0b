# Reviews

## 2027-01-09, of 8f001af

### Bugs, worst first

Each was seen in the built page, in Chromium, with real key and pointer events.

1. **Ctrl+Z during a flight erases the message.**
   - **Input:** On a new page, select the message and type "we missed you" over it, key by key. Draw a
     stroke, press "Fly it", and then press Ctrl+Z, as someone who doesn't like the stroke would.
   - **Right:** The stroke goes, as it does before "Fly it", or nothing happens. The words stay, since
     README.md says "Undo never undoes typing", and the focus isn't in the Message field.
   - **Seen:** The message becomes "w", and that's saved. The stroke stays. Redo is disabled, and
     Ctrl+Shift+Z does nothing. The words come back only by clicking into the field and pressing
     Ctrl+Shift+Z there, and after a reload they're gone.
2. **The tail of Į is written on the next letter.**
   - **Input:** Write "Sveikas sugrįžęs", which is Lithuanian for "Welcome back", and skip to the
     message.
   - **Right:** The tail hangs from the I, as Ę's does from its E. Or else the page says that it can't
     spell į, as README.md promises for a character that's left out.
   - **Seen:** The I is bare, and the tail hangs from the Ž, with no warning. In "Į namus" it stands
     apart from the I, and reads as "I, NAMUS".
3. **Undo and Redo in the Message field can put a removed scene's words into another scene.**
   - **Input:** Empty the first scene. Add a scene, and type "second". Choose the first, type "first",
     and press Remove. Click in Message, and press Ctrl+Z twice and then Ctrl+Shift+Z.
   - **Right:** The message is still "second". Each scene has its own words, and neither Ctrl+Z
     changed anything that could be redone.
   - **Seen:** It's "secondffirst". Likewise, type "hello" in a new scene, press ♥, click in Message
     and press the same keys, and it's "hello♥hhello".
4. **Moving a scene to the last place loses the keyboard's focus.**
   - **Input:** Have scenes A and B. On A's handle, press Space, Right and Space.
   - **Right:** The handle keeps the focus, as it does after a move to any other place, so that the
     scene can be moved again.
   - **Seen:** The scene moves, but nothing has the focus, and Space, Left, Space doesn't move it back.
     That happens with two or three scenes, and not with four.

### For the owner to decide

These follow README.md, but could hurt someone.

- **A scene's words can be lost for good by Undo.** Add a scene, type "We missed you", and press Undo.
  The scene goes, with its words. One click inside the frame then draws a dot, and disables Redo.
- **Any change in another tab makes a removal final.** Remove a scene that has words and a drawing,
  and choose Quick in a second tab. Undo is disabled in the first, with no notice.
- **A short scene's view can be wider than README.md's open question says.** It gives 22%, and 3% in
  the starting wind. With a line drawn under it across the frame, "Hi Anna" at Quick is 28% wider in a
  strong wind from the left, and "Hi Coco" is 6% wider in the starting wind.
- **Turkish loses its dots.** "İyi ki geldin" is set as İYI KI GELDIN, with no warning. The page
  doesn't know the language, and in Turkish, I and İ are different letters.

### Tried, with nothing else found

- **Flights.** 450 random greetings, of up to four scenes with words and scribbles, across the winds
  and turns. The plane kept its steps, its limit and its route, and the smoke lined up. At each pace,
  the view never jumped, and held the smoking plane and the scene being read.
- **Pace.** By a real clock, "Hi Jo" lined up in 14.3, 7.2 and 4.8 seconds. The slider's arrow keys
  stop at each lineup.
- **Links.** Six wrong paces, values past a limit, a later version and markup in a name. Back and
  Forward, and the site in a folder with a space in its name. A link in the old, one-scene form
  ignores a pace that's added to it by hand, but the page never makes one.
- **Text.** Odd spaces, invisible characters, emoji, lone accents, 48 Ws and 24 lines.
- **Saved work.** Two tabs editing at once, an edit while another tab shows a link, full storage, an
  unreadable draft, and more changes than Undo holds.
- **Size.** The busiest show opens in 2 seconds, and a new turn takes 1.5 to plan. Four phone-sized
  windows, by touch.

## 2027-01-09, of 9f14d21

This looked where the review above didn't. The code is the same, so its four bugs are still open.

### Bugs, worst first

Both were seen in the built page, in Chromium. Neither loses any work.

1. **A mark under one line runs into an accent on the next.**
   - **Input:** Write "Força, irmão", which is Portuguese, and skip to the message.
   - **Right:** The Ç has its cedilla and the Ã has its tilde, each clear of the other. README.md says
     that the font has the common accents, and the page itself chose to break the line there.
   - **Seen:** They overlap, in the plan and in the smoke, as one long squiggle that hangs from the C.
     There's no warning. Likewise, in the Vietnamese "Chị Ngọc về rồi", the dot of Ọ merges with the
     grave accent of the Ồ below it.
2. **In a light high-contrast theme, the chosen pace can't be seen.**
   - **Input:** Open the page with `forced-colors: active` and a light color scheme, as a light contrast
     theme in Windows gives. This was emulated. Press Brisk, and then click elsewhere.
   - **Right:** Brisk stands out, as it does in a dark theme, and as the chosen scene does in both.
     Nothing else on the page names the pace that will be sent.
   - **Seen:** All three buttons look alike, in black or near black on white. So do Write and Watch.
     In both themes, the Sky and Smoke choices that aren't chosen are empty circles, with no color.

### For the owner to decide

- **After drawing with a finger, Ctrl+Z undoes typing.** On a touch screen with a keyboard, type "we
  missed you" over the message, draw a stroke by touch, and press Ctrl+Z. The stroke stays, and the
  message becomes "w", since the focus is still in Message. Ctrl+Shift+Z brings it back. After a
  mouse's stroke, the same keys undo the stroke.
- **If the browser never reports the mouse's release, the pen goes on drawing.** It follows the mouse
  with no button held. The line stays in the frame, but "Send it" leaves it out of the link, and "Fly
  it" drops it. I withheld the release by hand. A menu that opens during a press might do that, but I
  had no real window to try one in.
- **A resting hand beats a stylus.** With a touch held inside the frame, a stylus draws nothing, and
  lifting the hand leaves a dot.
- **Pinyin's two accents are at one height.** In "Lǚ Lǔ Lǘ Lǜ home", the dots and the tone mark run
  together, so Ǚ is hard to tell from Ǔ. There's no warning.
- **A no-break space doesn't hold a line together.** "Bienvenue !" with one, as French is written, has
  the "!" on a line of its own.
- **A long name can be cut off the invitation.** At 320 by 256, which is a laptop at 400% zoom, the
  first line of "Grandma Wilhelmina and Grandpa sent you a little plane" is above the top of the page.

### Tried, with nothing else found

- **Letters.** About 30 greetings in over a dozen languages, read from the smoke, and 48 characters at
  the widest turn. An input method that composes at the start of a full message loses none of its end.
- **Drawing.** Loops, a spiral, a small face and a star, at turns of 24 and 60 m. A release outside the
  canvas, a second mouse button, and the Send dialog opening in the middle of a stroke.
- **Undo, while writing.** Its keys after pressing each of 11 things, held down, with Caps Lock, on a
  Cyrillic keyboard, and after the Send dialog and the friend's preview. Message's own Redo can stop
  at an empty field, but so does a bare textarea's in this Chromium.
- **Scenes.** Every move of three or four scenes by two taps, and of three by two clicks. Removing one
  while another is lifted.
- **Watching.** The Time slider by its keys and dragged past its end, Skip after the last lineup, and
  saving a picture twice. Memory stays at about 6 MB through a show.
- **Sending.** From `index.html`, and from an address with a query. With storage blocked, the page
  says so, and the link is still right. A full tank's link has about 3,100 characters.

## Since those reviews

Their bugs have been fixed, except the one in high-contrast themes. README.md's figure for a short
scene's view has been corrected. The other points for the owner stand as they were.
