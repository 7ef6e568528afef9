SERVICES ORDER FORM

Customer: Globex Trading GmbH
Start date: 15 April 2026

Scope: Move the billing data. Train
two administrators.

Globex Trading GmbH buys 120 hours
at €180 an hour. Unused hours expire
after twelve months. The Master
Agreement governs this order.

Signed by Jürgen Weiß on 28.03.2026.
