{"accounts":{"ann berg":{"name":"Anne Berg","staff_number":"471","send_to":"+47 111","collected_as":{"name":"Ann Berg","number":"417","address":"+47 111"},"told":{"OUT":{"date":"2027-01-10","details":[{"column":"seat","value":"1A"}]}},"last_collected":1,"posted":{"number":5,"to":"Anne Berg","staff_number":"471","send_to":"+47 111","follows":1,"changes":{"OUT":{"was":{"date":"2027-01-10","details":[{"column":"seat","value":"1A"}]},"now":{"date":"2027-01-10","details":[{"column":"seat","value":"4C"}]}}}}},"bob shaw":{"name":"Bob Shaw","staff_number":"522","send_to":"+47 222","told":{"OUT":{"date":"2027-01-10","details":[{"column":"seat","value":"2B"}]}},"last_collected":2},"cat dunn":{"name":"Cat Dunn","staff_number":"633","told":{},"last_collected":4}},"last_number":5}