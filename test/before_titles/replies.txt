/front?at=2027-01-06T15:50:29.930Z {"at":"2027-01-06T15:50:29.930Z","entries":[{"position":1,"link":{"id":"066468aea8a440f29b4921180fc5547b","url":"https://example.com/kites","site":"example.com","title":"Box ktes","submitted_by":"ann","submitted_at":"2027-01-06T15:50:29.928Z","votes":2,"age_minutes":0,"freshness":10000,"score":20000,"duplicates":["066468aea8a058d5c403398e26e785cf"]},"reasons":["It has 2 votes.","Its age comes from its duplicate 066468aea8a058d5c403398e26e785cf, which was submitted 0 minutes ago, so each vote is worth 10000.","Its votes include those for 1 duplicate, and each member counts once.","Its score of 20000 is the best of the links that can be shown."]}]}
/front/066468aea8a440f29b4921180fc5547b?at=2027-01-06T15:50:29.930Z {"at":"2027-01-06T15:50:29.930Z","position":1,"link":{"id":"066468aea8a440f29b4921180fc5547b","url":"https://example.com/kites","site":"example.com","title":"Box ktes","submitted_by":"ann","submitted_at":"2027-01-06T15:50:29.928Z","votes":2,"age_minutes":0,"freshness":10000,"score":20000,"duplicates":["066468aea8a058d5c403398e26e785cf"]},"reasons":["It has 2 votes.","Its age comes from its duplicate 066468aea8a058d5c403398e26e785cf, which was submitted 0 minutes ago, so each vote is worth 10000.","Its votes include those for 1 duplicate, and each member counts once.","Its score of 20000 is the best of the links that can be shown."]}
/front/066468aea8a058d5c403398e26e785cf?at=2027-01-06T15:50:29.930Z {"at":"2027-01-06T15:50:29.930Z","left_out":"merged","link":{"id":"066468aea8a058d5c403398e26e785cf","url":"https://mirror.example/kites","site":"mirror.example","title":"A cpy","submitted_by":"bob","submitted_at":"2027-01-06T15:50:29.927Z","votes":1,"age_minutes":0,"freshness":10000,"score":10000,"merged_into":{"id":"066468aea8a440f29b4921180fc5547b","by":"founder","reason":"Same page","at":"2027-01-06T15:50:29.930Z"}},"reasons":["It has 1 vote.","It was submitted 0 minutes ago, so each vote is worth 10000.","founder merged it into link 066468aea8a440f29b4921180fc5547b: Same page"]}
