Subject: Sent

Hello
