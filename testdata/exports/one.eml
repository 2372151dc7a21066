From: mona@mail.example
Subject: One

Hello
