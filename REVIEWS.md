# Reviews

## 2027-01-09, of 8f001af

### Bugs, worst first

Each was seen in the built page, in Chromium, with real key and pointer events.

1. **Ctrl+Z during a flight erases the message.**
   - **Input:** On a new page, select the message and type "we missed you" over it, key by key. Draw a
     stroke, press "Fly it", and then press Ctrl+Z, as someone who doesn't like the stroke would.
   - **Right:** The stroke goes, as it does before "Fly it", or nothing happens. The words stay, since
     README.md says "Undo never undoes typing", and the focus isn't in the Message field.
   - **Seen:** The message becomes "w", and that's saved. The stroke stays. Redo is disabled, and
     Ctrl+Shift+Z does nothing. The words come back only by clicking into the field and pressing
     Ctrl+Shift+Z there, and after a reload they're gone.
2. **The tail of Į is written on the next letter.**
   - **Input:** Write "Sveikas sugrįžęs", which is Lithuanian for "Welcome back", and skip to the
     message.
   - **Right:** The tail hangs from the I, as Ę's does from its E. Or else the page says that it can't
     spell į, as README.md promises for a character that's left out.
   - **Seen:** The I is bare, and the tail hangs from the Ž, with no warning. In "Į namus" it stands
     apart from the I, and reads as "I, NAMUS".
3. **Undo and Redo in the Message field can put a removed scene's words into another scene.**
   - **Input:** Empty the first scene. Add a scene, and type "second". Choose the first, type "first",
     and press Remove. Click in Message, and press Ctrl+Z twice and then Ctrl+Shift+Z.
   - **Right:** The message is still "second". Each scene has its own words, and neither Ctrl+Z
     changed anything that could be redone.
   - **Seen:** It's "secondffirst". Likewise, type "hello" in a new scene, press ♥, click in Message
     and press the same keys, and it's "hello♥hhello".
4. **Moving a scene to the last place loses the keyboard's focus.**
   - **Input:** Have scenes A and B. On A's handle, press Space, Right and Space.
   - **Right:** The handle keeps the focus, as it does after a move to any other place, so that the
     scene can be moved again.
   - **Seen:** The scene moves, but nothing has the focus, and Space, Left, Space doesn't move it back.
     That happens with two or three scenes, and not with four.

### For the owner to decide

These follow README.md, but could hurt someone.

- **A scene's words can be lost for good by Undo.** Add a scene, type "We missed you", and press Undo.
  The scene goes, with its words. One click inside the frame then draws a dot, and disables Redo.
- **Any change in another tab makes a removal final.** Remove a scene that has words and a drawing,
  and choose Quick in a second tab. Undo is disabled in the first, with no notice.
- **A short scene's view can be wider than README.md's open question says.** It gives 22%, and 3% in
  the starting wind. With a line drawn under it across the frame, "Hi Anna" at Quick is 28% wider in a
  strong wind from the left, and "Hi Coco" is 6% wider in the starting wind.
- **Turkish loses its dots.** "İyi ki geldin" is set as İYI KI GELDIN, with no warning. The page
  doesn't know the language, and in Turkish, I and İ are different letters.

### Tried, with nothing else found

- **Flights.** 450 random greetings, of up to four scenes with words and scribbles, across the winds
  and turns. The plane kept its steps, its limit and its route, and the smoke lined up. At each pace,
  the view never jumped, and held the smoking plane and the scene being read.
- **Pace.** By a real clock, "Hi Jo" lined up in 14.3, 7.2 and 4.8 seconds. The slider's arrow keys
  stop at each lineup.
- **Links.** Six wrong paces, values past a limit, a later version and markup in a name. Back and
  Forward, and the site in a folder with a space in its name. A link in the old, one-scene form
  ignores a pace that's added to it by hand, but the page never makes one.
- **Text.** Odd spaces, invisible characters, emoji, lone accents, 48 Ws and 24 lines.
- **Saved work.** Two tabs editing at once, an edit while another tab shows a link, full storage, an
  unreadable draft, and more changes than Undo holds.
- **Size.** The busiest show opens in 2 seconds, and a new turn takes 1.5 to plan. Four phone-sized
  windows, by touch.
