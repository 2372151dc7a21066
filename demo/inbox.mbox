From mona@mail.example Mon Feb 23 12:00:00 2026
Message-ID: <mona1@demo.example>
From: mona@mail.example
To: help@wassalni.example
Date: 18 Feb 2026 16:00:00 +0200
Subject: Order #48211 arrived cold

Please refund it.

From mona@mail.example Mon Feb 23 12:00:00 2026
Message-ID: <mona2@demo.example>
In-Reply-To: <ack1@demo.example>
From: mona@mail.example
To: help@wassalni.example
Date: 19 Feb 2026 10:20:00 +0200
Subject: Hello?

Is anyone there?

From ali@mail.example Mon Feb 23 12:00:00 2026
Message-ID: <ali1@demo.example>
From: ali@mail.example
To: help@wassalni.example
Date: 19 Feb 2026 22:30:00 +0000
Subject: طلب رقم ٤٨٣٩٠

الطلب لم يصل.

From salma@mail.example Mon Feb 23 12:00:00 2026
Message-ID: <salma1@demo.example>
From: salma@mail.example
To: help@wassalni.example
Date: 21 Feb 2026 14:00:00 +0200
Subject: Charged twice

I was charged twice for order 48502.

From chef@koshary.example Mon Feb 23 12:00:00 2026
Message-ID: <chef1@demo.example>
In-Reply-To: <fwd1@demo.example>
From: chef@koshary.example
To: omar@wassalni.example
Date: 22 Feb 2026 11:00:00 +0200
Subject: Re: Fwd: Charged twice

We only cooked it once.

From salma@mail.example Mon Feb 23 12:00:00 2026
Message-ID: <salma2@demo.example>
In-Reply-To: <salma1@demo.example>
From: salma@mail.example
To: help@wassalni.example
Date: 22 Feb 2026 13:00:00 +0200
Subject: Re: Charged twice

Still waiting.

From youssef@mail.example Mon Feb 23 12:00:00 2026
Message-ID: <youssef1@demo.example>
From: youssef@mail.example
To: help@wassalni.example
Date: 22 Feb 2026 21:10:00 +0200
Subject: Coupon refused

The app refuses my coupon.
