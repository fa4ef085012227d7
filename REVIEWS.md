# Reviews

## 2027-01-06, at 74c11c0: no bug found
Everything was tried from a program that imports the package.

- **Random histories:** 6,000 of 150 steps and 60 of 3,000, on 2 to 7 replicas. They had pastes,
  cuts, restarts under old and new identities, and lost, late and repeated updates, all sent as
  bytes. Each limit was within 1 of the number that would wait, and all 37,730 refusals matched a
  replica with no limit. Buffers kept by `changes`, past views, cursors and final contents were
  right.
- **Bytes:** extreme numbers, NaN, optionals, empty records, odd characters, a 20 MB element,
  50,000,000 elements, and runs at either side of the format's longest all read back. An update that
  was cut short, doubled or changed in any one byte was refused, as was a record with an unknown
  field.
- **Speed, under a limit:** 400,000 identities at one spot, two authors who wait for each other at
  every keystroke, a waiting cut and paste that are freed bit by bit, and every second keystroke
  lost. Four times the input took 4 to 7 times as long, and never 2 s. Beside 1,000,000 elements and
  100,000 waiting edits, 100,000 keystrokes took 0.2 s. Memory is as README.md says. A negative
  limit panics.

### Gaps for the owner to decide
Each of these was seen, and looks deliberate. The worst is first.

1. **An old save can make replicas differ for good, with no warning.** Ann types "abc", saves, types
   "de" and sends it all to Bo. Restored from the save under her old identity, she types "XY" at the
   start. After both catch up, their versions are equal, but she shows "XYabc" and he shows "abcde".
   A crash between sending and saving is enough. Should edits that contradict each other be noticed?
   A reused identity can also make a limit refuse a catch-up, which is the question in NOTES.md.
2. **Another document's update is merged with no warning.** Identity 1 types "cat" in one document
   and "horse" in another. A reader who's given both shows "catse", and catching up doesn't mend it.
   Nor is an update of Chars refused when it's read as Ints. Should updates name their document?
3. **A backwards run can be split, though SPEC.md says that runs stay whole.** README.md's example
   gives "axyb", as it says. So does a merge that changes nothing that the typist can see: in an
   empty sequence, identity 1 types "-" and deletes it, 2 types "xy", and 3 types "b". Then 3 merges
   1's edits, still shows "b", and types "a" before it. With 2's edits, that's "axyb". This is
   Fugue's own rule, but rule 4 in NOTES.md only allows it if a deleted element counts as the one
   "just before".
4. **A limit doesn't notice every loss.** Bo types "abc", the "a" is lost, and he stops. Under a
   limit of 2, Ann shows nothing and is never refused. And catching up from a go-between may bring
   nothing: Cy passes on Bo's "b", which is waiting at Cy too. Under a limit of 0 Ann refuses it,
   and Cy's answer is empty. Once the "a" comes she shows "a", with none waiting and no sign that
   "b" is missing. An app has to catch up now and then, even if it's never refused.

## 2027-01-06, at 27fddb7: no bug found on a second look
This looked where the review above didn't, again from programs that import the package.

- **Other targets:** histories of up to 100,000 steps on six replicas gave the same bytes, refusals,
  steps, cursors and views natively, in JavaScript and in Wasm. The longest took about 3 s in Wasm,
  and 22 s in JavaScript. Their identities were 0, three around 2^53, 2^63 and 2^64 - 1, and a tie
  came out lowest first. An importer's own `stet test` and `stet release` pass.
- **Elements:** empty texts, lists, tuples, variants, Sets, Maps, JSON that's 100 levels deep and
  another document's update all read back. `encode_update` of a recursive type doesn't compile.
- **An app's next release:** when the element's record got `version = 2`, an old save was upgraded
  once, and the old build refused the new updates.
- **Bad bytes under a good checksum:** 300,000 updates had one of their first bytes overwritten, and
  93,219 were still taken in. Nothing panicked, the steps led from view to view, and each replica
  came back from its save. `view` and `changes` agreed on 60,000 made-up versions.
- **Speed:** 200,000 long texts sent one at a time, two replicas that both delete everything, a queue
  among deleted elements, and identities that differ only in their high bits. Four times the input
  took 4 to 7 times as long, and at most 2 s.

### More gaps for the owner to decide
Each of these was seen. The worst is first, and the four above still stand.

5. **Half of an update can take effect, so a moved element vanishes for a while.** All share "ab".
   Cy adds "c", and only Ann gets it. She moves "a" to the end, by deleting and inserting it, and
   sends both edits as one update. Under a limit of 2, Bo takes it in and shows "b" until he catches
   up. A limit of 0 refuses it. And if two replicas both move the "a" of "abc" to the end, they get
   "bcaa". Both follow the rules, but should README.md warn a playlist app that there's no move?
6. **A go-between that drops a field makes replicas differ, with no warning.** Ann inserts a track
   whose `note` is "live". Bo's newer build has `removed = ["note"]`, and he catches Cy up. Cy has
   Ann's build, where the field's default is "", and shows that. Their versions are equal, and her
   `full_update` doesn't mend it. README.md names only a reused identity or a forgery as ways to
   disagree on an edit. Should it say that every replica has to pass elements on unchanged?
7. **A replacement goes before the word that it replaces,** as NOTES.md says. In "the cat sat",
   identity 1 deletes "cat" and types "dog", while 2 types "big " before "cat". They get
   "the dogbig  sat". With the identities swapped, it's "the big dog sat".
8. **A new identity at each start, which README.md advises, has a lasting cost.** With 20,000 of
   them, a version takes 210 KB, and sending a keystroke and getting its changes takes 3 ms.
   README.md gives the time, but not the memory: at the peak, an identity with one edit took about
   400 bytes. A run also took about 250 bytes, and not 150, when two replicas always typed at the
   same spot.
