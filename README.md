# fugue
A sequence of any element type that several replicas edit while apart, and merge by the Fugue
algorithm. Replicas that hold the same edits show the same sequence, and runs typed at one spot come
out one whole run after another. You bring the element type, give each replica its own identity, and
carry updates between them, in any order and as often as you like.

Add it to a program with `stet add PATH/TO/THIS/FOLDER local/fugue`.

```stet
import local/fugue { Sequence }

fn main() {
  var phone = Sequence<Text>.new(1), laptop = Sequence<Text>.new(2)
  phone.insert_all(0, ["Prelude", "Gigue"])
  laptop.apply(phone.update_since(laptop.version()))
  original = laptop.version()
  playing = laptop.cursor_at(1)

  // They edit while apart.
  phone.insert_all(1, ["Allemande", "Courante"])
  laptop.insert(1, "Sarabande")
  laptop.delete(0)

  // Each gets only the edits that it lacks.
  laptop.apply(phone.update_since(laptop.version()))
  phone.apply(laptop.update_since(phone.version()))

  Console.print(phone.list().join(", "))  // Allemande, Courante, Sarabande, Gigue
  Console.print(phone.view(original).join(", "))  // Prelude, Gigue
  if laptop.position_of(playing) is some(position) { Console.print("{position}") }  // 3
}
```
demo/main.stet does the same with text, and sends everything as bytes.

## The calls
| To | Call |
|-|-|
| Start a replica | `Sequence<T>.new(identity)`, where the identity is a u64 |
| Edit | `insert(position, value)`, `insert_all(position, values)`, `delete(position, count = 1)` |
| Read | `size()`, `get(position)`, `slice(start, end)`, `list()` |
| Catch up | `version()`, `update_since(version)`, `apply(update)`, `waiting_count()` |
| Save and load | `full_update()`, `Sequence.restore(identity, updates)` |
| Keep a place | `cursor_at(position)` sticks to the next element, and `trailing_cursor_at(position)` to the previous one. `position_of(cursor)` and `element_of(cursor)` work on any replica that has the element |
| See the past | `view(version)`. For a history slider, `version_after(n)`, with n from 0 to `edit_count()` |
| Make bytes | `encode_update`, `encode_version`, `encode_cursor`, and a `decode_` for each. If the elements aren't `Bytes`, or you want a format such as UTF-8, use `encode_update_with` and `decode_update_with` |

As with a List, `get` returns none for a position that's out of range, and the other calls panic.
An edit inserts or deletes one element. Runs typed at one spot of the same version come out with the
lower identity first.

**Never let two replicas edit under one identity.** Restore with the old identity only if the save
has every edit that was made under it, and otherwise take a new one. `apply` and `restore` fail with
`UnknownOwnEdits` when they meet an edit under their own identity whose number they haven't reached.
Don't rely on that, since edits are told apart only by identity and number. Once a replica that was
restored from an old save has made as many edits as it lost, **or more,** nothing is refused. It
catches up with the others, reports the same version as they do, and shows a different sequence for
good. Two live replicas under one identity go the same way.

The bytes have a checksum against damage, but nothing shows who wrote them. A peer can forge edits or
fill your memory, so only take updates from replicas that you trust.

## Speed and memory
An edit, a lookup by position and a cursor each take logarithmic time, and so does merging an edit.
`version` and `update_since` also take a step for each identity that has ever edited. `view` goes
through the whole history. Deleted elements are kept, so memory grows with history: an element takes
its own size and about 5 bytes, and each separate run of edits about 150 more.

test/scale.stet measured these on one core:

| Job | Time |
|-|-:|
| Type 10,000,000 elements, one at a time | 1.0 s |
| Make 1,000,000 edits at random positions | 0.4 s |
| Encode, decode and merge those | 0.5 s |
| Merge 1,000,000 updates that arrive last first | 0.3 s |
| Merge 100,000 replicas that all inserted at one spot | 0.1 s |

core/tree.stet explains how Fugue's tree is kept in a B-tree (core/order.stet) without storing its
edges. core/runs.stet has the run storage, and encoding.stet the format.

## What's proved, and what's tested
Proved:
- Cutting a run of edits, or joining two, doesn't change where any edit inserts or what it deletes.
  Cutting or joining the index's pieces doesn't change any element's id, depth or visibility.
- An update that `apply` refuses changes nothing, and one that doesn't mention the replica's own
  identity is never refused. This is checked for one element type.
- `Version.includes` is true exactly when a version has every edit of the other, and two versions
  that include each other are equal.
- An update always has exactly one value for each insertion.
- No bytes make `decode_version`, `decode_cursor` or the reading of an update's runs panic.

**The main rules are only tested:** that replicas converge, that edits act as on a list, that early
edits wait, that runs don't interleave, that cursors and views are right, that catching up sends only
what's lacking, and that bytes read back. tests/ runs random histories, with lost, late and repeated
updates and with restarts, beside a plain Fugue that keeps one record for each edit. The index and
the tree are compared with plain versions of their own, and merging is also tried with forged edits.

Positions, and the indexes inside the B-tree, are checked at run time.
