/front?at=2027-01-07T04:58:37.455Z {"at":"2027-01-07T04:58:37.455Z","entries":[{"position":1,"link":{"id":"066473b1370a98e46501ced7fd80b60a","url":"https://www.youtube.com/watch?amp;v=abc","site":"youtube.com","title":"A title","submitted_by":"ann","submitted_at":"2027-01-07T04:58:37.455Z","votes":1,"age_minutes":0,"freshness":10000,"score":10000},"reasons":["It has 1 vote.","It was submitted 0 minutes ago, so each vote is worth 10000.","Its score of 10000 is the best of the links that can be shown."]},{"position":2,"link":{"id":"066473b136faf8eff86ed0c22bc4a823","url":"https://docs.example/#/a?y=2&x=1#s","site":"docs.example","title":"A title","submitted_by":"ann","submitted_at":"2027-01-07T04:58:37.451Z","votes":1,"age_minutes":0,"freshness":10000,"score":10000},"reasons":["It has 1 vote.","It was submitted 0 minutes ago, so each vote is worth 10000.","Its score of 10000 ties with the link above, which is newer."]}]}
/front/066473b136faf8eff86ed0c22bc4a823?at=2027-01-07T04:58:37.455Z {"at":"2027-01-07T04:58:37.455Z","position":2,"link":{"id":"066473b136faf8eff86ed0c22bc4a823","url":"https://docs.example/#/a?y=2&x=1#s","site":"docs.example","title":"A title","submitted_by":"ann","submitted_at":"2027-01-07T04:58:37.451Z","votes":1,"age_minutes":0,"freshness":10000,"score":10000},"reasons":["It has 1 vote.","It was submitted 0 minutes ago, so each vote is worth 10000.","Its score of 10000 ties with the link above, which is newer."]}
/front/066473b1370a98e46501ced7fd80b60a?at=2027-01-07T04:58:37.455Z {"at":"2027-01-07T04:58:37.455Z","position":1,"link":{"id":"066473b1370a98e46501ced7fd80b60a","url":"https://www.youtube.com/watch?amp;v=abc","site":"youtube.com","title":"A title","submitted_by":"ann","submitted_at":"2027-01-07T04:58:37.455Z","votes":1,"age_minutes":0,"freshness":10000,"score":10000},"reasons":["It has 1 vote.","It was submitted 0 minutes ago, so each vote is worth 10000.","Its score of 10000 is the best of the links that can be shown."]}
