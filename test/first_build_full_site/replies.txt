/front?at=2027-01-07T05:59:50.776Z {"at":"2027-01-07T05:59:50.776Z","entries":[{"position":1,"link":{"id":"0664748c2978c08da06339f277db1ec7","url":"https://english.www.gov.cn/4","site":"www.gov.cn","title":"A title","submitted_by":"ann","submitted_at":"2027-01-07T05:59:50.776Z","votes":1,"age_minutes":0,"freshness":10000,"score":10000},"reasons":["It has 1 vote.","It was submitted 0 minutes ago, so each vote is worth 10000.","Its score of 10000 is the best of the links that can be shown."]},{"position":2,"link":{"id":"0664748c2974d83c517f4769d472b76a","url":"https://english.www.gov.cn/3","site":"www.gov.cn","title":"A title","submitted_by":"ann","submitted_at":"2027-01-07T05:59:50.775Z","votes":1,"age_minutes":0,"freshness":10000,"score":10000},"reasons":["It has 1 vote.","It was submitted 0 minutes ago, so each vote is worth 10000.","Its score of 10000 ties with the link above, which is newer."]},{"position":3,"link":{"id":"0664748c2970f0731fd0a8859f05c291","url":"https://english.www.gov.cn/2","site":"www.gov.cn","title":"A title","submitted_by":"ann","submitted_at":"2027-01-07T05:59:50.774Z","votes":1,"age_minutes":0,"freshness":10000,"score":10000},"reasons":["It has 1 vote.","It was submitted 0 minutes ago, so each vote is worth 10000.","Its score of 10000 ties with the link above, which is newer."]}]}
/front/0664748c2969205e1243e1b4a4b04934?at=2027-01-07T05:59:50.776Z {"at":"2027-01-07T05:59:50.776Z","left_out":"site_limit","link":{"id":"0664748c2969205e1243e1b4a4b04934","url":"https://english.www.gov.cn/1","site":"www.gov.cn","title":"A title","submitted_by":"ann","submitted_at":"2027-01-07T05:59:50.772Z","votes":1,"age_minutes":0,"freshness":10000,"score":10000},"reasons":["It has 1 vote.","It was submitted 0 minutes ago, so each vote is worth 10000.","The 3 places for www.gov.cn went to links that rank above it."]}
