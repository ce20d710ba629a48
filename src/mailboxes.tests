expect mailbox("Bo+a+b@Example.COM") == "bo@example.com"
expect mailbox("ÉVA+1@example.com") == mailbox("éva@example.com")
expect mailbox("+1@example.com") == mailbox("+2@example.com")
expect mailbox("ann@a+b.example") != mailbox("ann@a+c.example")
