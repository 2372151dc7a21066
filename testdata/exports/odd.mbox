From MAILER-DAEMON Sun Feb  1 07:00:00 2026
From: =?utf-8?b?2YXZhtmJLCA8Ym9zc0BkZXNrLmV4YW1wbGU+?= <Mona@mail.example>
To: Support <help@desk.example>,
 omar@desk.example
Cc: undisclosed-recipients:;
Subject: Re: =?windows-1256?b?2OHIIA==?=
 =?utf-8?b?2YXYqtij2K7YsQ==?=
Content-Type: text/plain; charset=windows-1256
Content-Transfer-Encoding: base64

w+3kIMfh2OHIvw==

From MAILER-DAEMON Sun Feb  1 07:00:00 2026
From: ali@mail.example
Subject: طلب ١٢٣٤ =?utf-8?b?a?=
Content-Type: text/plain; charset=no-such-charset

شكرا

From MAILER-DAEMON Sun Feb  1 07:00:00 2026
From: omar@desk.example
Content-Type: multipart/mixed; boundary=b

--b
Content-Type: text/plain
Content-Disposition: attachment

An attachment
--b
Content-Type: message/rfc822

Subject: Enclosed

An enclosed message
--b
Content-Type: text/html

<style>p { color: red }</style><![odd]>Fish &amp;
 chips<blockquote>Quoted</blockquote>
--b--

From MAILER-DAEMON Sun Feb  1 07:00:00 2026
From: ((((((((((((((((((((((((((((((((((((((((((((((((((((((((((((((((((((((((((((((((((((((((((((((((((((((((((((((((((((((((((((((((((((((((((((((((((((((((((((((((((((((((((((((((((((((((((((((((((((((((((((((((((((((((((((((((((((((((((((((((((((((((((((((((((((((((((((((((((((((((((((((((((((((((((((((((((((((((((((((((((((((((((((((((((((((((((((((((((((((((((((((((((((((((((((((((((((((((((((((((((((((((((((((((((((((((((((((((((((((((((((((((((((((((((((((((((((((((((((((((((((((((((((((((((((((((((((((((((((((((((((((((((((((((((((((((((((((((((((((((((((((((((((((((((((((((((((((((((((((((((((((((((((((((((((((((((((((((((((((((((((((((((((((((((((((((((((((((((((((((((((((((((((((((((((((((((((((((((((((((((((((((((((((((((((((((((((((((((((((((((((((((((((((((((((((((((((((((((((((((((((((((((((((((((((((((((((((((((((((((((((((((((((((((((((((((((((((((((((((((((((((((((((((((((((((((((((((((((((((((((((((((((((((((((((((((((((((((((((((((((((((((((((((((((((((((((((((((((((((((((((((((((((((((((((((((((((((((((((((((((((((((((((((((((((((((((((((((((((((((((((((((((((((((((((((((((((((((((((((((((((((((((((((((((((((((((((((((((((((((((((((((((((((((((((((((((((((((((((((((((((((((((((((((((((((((((((((((((((((((((((((((((((((((((((((((((((((((((((((((((((((((((((((((((((((((((((((((((((((((((((((((((((((((((((((((((((((((((((((((((((((((((((((((((((((((((((((((((((((((((((((((((((((((((((((((((((((((((((((((((((((((((((((((((((((((((((((((((((((((((((((((((((((((((((((((((((((((((((((((((((((((((((((((((((((((((((((((((((((((((((((((((((((((((((((((((((((((((((((((((((((((((((((((((((((((((((((((((((((((((((((((((((((((((((((((((((((((((((((((((((((((((((((((((((((((((((((((((((((((((((((((((((((((((((((((((((((((((((((((((((((((((((((((((((((((((((((((((((((((((((((((((((((((((((((((((((((((((((((((((((((((((((((((((((((((((((((((((((((((((((((((((((((((((((((((((((((((((((((((((((((((((((((((((((((((((((((((((((((((((((((((((((((((((((((((((((((((((((((((

A comment that nests too deeply.

From MAILER-DAEMON Sun Feb  1 07:00:00 2026
Content-Type: text/plain; charset*0*=a; charset*=b

Parameters that the email module trips over.
