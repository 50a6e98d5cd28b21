// The record of each time that a rating was held again after a ruling.
import time { Date }
import server/store
import ./rating { Rating }

// `was` is the rating as the ruling left it, which is how that ruling's burst goes on showing it.
pub data Rehold { was: Rating, held_on: Date }

// The key is that burst, and the rating's stay.
pub type Reholds = store.Table<(Text, Text), Rehold>
