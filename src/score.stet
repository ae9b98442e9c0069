// What a link's score is made from.

// All that can change about a link.
pub data Standing { votes: Size }
