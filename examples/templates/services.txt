SERVICES ORDER FORM

Customer: {{customer}}
Start date: {{start: date}}

Scope: {{scope: passage}}

{{customer}} buys {{hours: number}} hours at {{rate: money}} an hour. Unused
hours expire after twelve months. The Master Agreement governs this order.

Signed by {{signer}} on {{signed: date}}.
