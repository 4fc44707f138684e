import ../rules/reading { Meaning }

table wording(meaning: Meaning) -> Str {
  :family            => "family"
  :first_favor       => "a first favor"
  :another_favor     => "another favor"
  :new_friendship    => "repaid: new friends"
  :deeper_friendship => "repaid: closer friends"
  :between_friends   => "friends"
}

// A tag that says what a gift means to the two bats.
pub view MeaningTag(meaning: Meaning) {
  <span class="meaning {meaning.name}">{wording(meaning)}</span>
}
