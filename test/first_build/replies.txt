/front?at=2027-01-07T05:01:00.366Z {"at":"2027-01-07T05:01:00.366Z","entries":[{"position":1,"link":{"id":"066473b9bbb0b0dccb77027e37a3a274","url":"https://english.www.gov.cn/a","site":"www.gov.cn","title":"A title","submitted_by":"ann","submitted_at":"2027-01-07T05:01:00.366Z","votes":1,"age_minutes":0,"freshness":10000,"score":10000},"reasons":["It has 1 vote.","It was submitted 0 minutes ago, so each vote is worth 10000.","Its score of 10000 is the best of the links that can be shown."]}]}
/front/066473b9bbb0b0dccb77027e37a3a274?at=2027-01-07T05:01:00.366Z {"at":"2027-01-07T05:01:00.366Z","position":1,"link":{"id":"066473b9bbb0b0dccb77027e37a3a274","url":"https://english.www.gov.cn/a","site":"www.gov.cn","title":"A title","submitted_by":"ann","submitted_at":"2027-01-07T05:01:00.366Z","votes":1,"age_minutes":0,"freshness":10000,"score":10000},"reasons":["It has 1 vote.","It was submitted 0 minutes ago, so each vote is worth 10000.","Its score of 10000 is the best of the links that can be shown."]}
