/front?at=2027-01-06T14:39:52.044Z {"at":"2027-01-06T14:39:52.044Z","entries":[{"position":1,"link":{"id":"066467b20fa210a1fca5b799d0d55249","url":"https://youtube.com/watch?v=abc","site":"youtube.com","title":"A","submitted_by":"ann","submitted_at":"2027-01-06T14:39:52.042Z","votes":2,"age_minutes":0,"freshness":10000,"score":20000},"reasons":["It has 2 votes.","It was submitted 0 minutes ago, so each vote is worth 10000.","Its score of 20000 is the best of the links that can be shown."]},{"position":2,"link":{"id":"066467b20fa9e06048fc6ed71dc2bb89","url":"https://youtu.be/abc","site":"youtu.be","title":"B","submitted_by":"bob","submitted_at":"2027-01-06T14:39:52.044Z","votes":1,"age_minutes":0,"freshness":10000,"score":10000},"reasons":["It has 1 vote.","It was submitted 0 minutes ago, so each vote is worth 10000.","Its score of 10000 is less than the 20000 of the link above."]}]}
/front/066467b20fa210a1fca5b799d0d55249?at=2027-01-06T14:39:52.044Z {"at":"2027-01-06T14:39:52.044Z","position":1,"link":{"id":"066467b20fa210a1fca5b799d0d55249","url":"https://youtube.com/watch?v=abc","site":"youtube.com","title":"A","submitted_by":"ann","submitted_at":"2027-01-06T14:39:52.042Z","votes":2,"age_minutes":0,"freshness":10000,"score":20000},"reasons":["It has 2 votes.","It was submitted 0 minutes ago, so each vote is worth 10000.","Its score of 20000 is the best of the links that can be shown."]}
/front/066467b20fa9e06048fc6ed71dc2bb89?at=2027-01-06T14:39:52.044Z {"at":"2027-01-06T14:39:52.044Z","position":2,"link":{"id":"066467b20fa9e06048fc6ed71dc2bb89","url":"https://youtu.be/abc","site":"youtu.be","title":"B","submitted_by":"bob","submitted_at":"2027-01-06T14:39:52.044Z","votes":1,"age_minutes":0,"freshness":10000,"score":10000},"reasons":["It has 1 vote.","It was submitted 0 minutes ago, so each vote is worth 10000.","Its score of 10000 is less than the 20000 of the link above."]}
/front?at=2027-01-06T14:39:52.047Z {"at":"2027-01-06T14:39:52.047Z","entries":[{"position":1,"link":{"id":"066467b20fa9e06048fc6ed71dc2bb89","url":"https://youtu.be/abc","site":"youtu.be","title":"B","submitted_by":"bob","submitted_at":"2027-01-06T14:39:52.044Z","votes":2,"age_minutes":0,"freshness":10000,"score":20000},"reasons":["It has 2 votes.","It was submitted 0 minutes ago, so each vote is worth 10000.","Its score of 20000 is the best of the links that can be shown."]},{"position":2,"link":{"id":"066467b20fa210a1fca5b799d0d55249","url":"https://youtube.com/watch?v=abc","site":"youtube.com","title":"A","submitted_by":"ann","submitted_at":"2027-01-06T14:39:52.042Z","votes":2,"age_minutes":0,"freshness":10000,"score":20000},"reasons":["It has 2 votes.","It was submitted 0 minutes ago, so each vote is worth 10000.","Its score of 20000 ties with the link above, which is newer."]}]}
/front/066467b20fa210a1fca5b799d0d55249?at=2027-01-06T14:39:52.047Z {"at":"2027-01-06T14:39:52.047Z","position":2,"link":{"id":"066467b20fa210a1fca5b799d0d55249","url":"https://youtube.com/watch?v=abc","site":"youtube.com","title":"A","submitted_by":"ann","submitted_at":"2027-01-06T14:39:52.042Z","votes":2,"age_minutes":0,"freshness":10000,"score":20000},"reasons":["It has 2 votes.","It was submitted 0 minutes ago, so each vote is worth 10000.","Its score of 20000 ties with the link above, which is newer."]}
/front/066467b20fa9e06048fc6ed71dc2bb89?at=2027-01-06T14:39:52.047Z {"at":"2027-01-06T14:39:52.047Z","position":1,"link":{"id":"066467b20fa9e06048fc6ed71dc2bb89","url":"https://youtu.be/abc","site":"youtu.be","title":"B","submitted_by":"bob","submitted_at":"2027-01-06T14:39:52.044Z","votes":2,"age_minutes":0,"freshness":10000,"score":20000},"reasons":["It has 2 votes.","It was submitted 0 minutes ago, so each vote is worth 10000.","Its score of 20000 is the best of the links that can be shown."]}
