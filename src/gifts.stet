// What the creatures give in return for their wishes.

pub type Gift = lining | brace | word
