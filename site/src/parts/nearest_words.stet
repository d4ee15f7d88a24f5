// How far the word is from having a hinge at every mark.
import ../rules/nearest { Finding }
import ./speller { Spelling }

const most_named = 3

pub view NearestWords(finding: Finding, word: Str) {
  <p class="nearest" role="status">
    match finding.as_it_lies {
      some(found) if found.changes() == 0 => "{word} already has those hinges."
      some(found) => {
        <b>{found.changes().with_noun("change", "changes")}</b>
        " to "
        <Names all={found.words}/>
        "."
      }
      none if finding.if_straightened is none => "No word with those hinges can be reached."
      none => "No word with those hinges can be reached as {word} lies."
    }
    if finding.if_straightened is some(changes) {
      " It's " <b>{changes.with_noun("change", "changes")}</b> " if you straighten {word}."
    }
  </p>
}

view Names(all: [Text]) {
  for i, name in all[..min(all.size, most_named)] key i {
    if i > 0 {
      if i == all.size - 1 { " or " } else { ", " }
    }
    <Spelling word={name} changed={none}/>
  }
  if all.size > most_named { " or {all.size - most_named} more" }
}
